import tasks
import server/scenarios { anonymous, kill, start }
import ./scenes { register, sign_up, with_server }

test "stations are numbered in the order that they register, across a crash" with scenarios {
  with_server(() => {
    (ann, bo) = (sign_up("ann"), sign_up("bo"))
    expect register(ann, "Hilltop") == 1
    kill()
    start([])
    expect register(bo, "Harbor") == 2
  })
}

test "stations that register at the same time get different numbers" with scenarios {
  with_server(() => {
    ann = sign_up("ann")
    numbers = simulate(only: [], () => tasks.map_index(3, _ => register(ann, "Hilltop")))
    expect numbers.sorted() == [1, 2, 3]
  })
}

test "a station needs an operator and a name" with scenarios {
  with_server(() => {
    expect anonymous().post("/stations", `{"name":"Hilltop"}`).status() == 401
    expect sign_up("ann").post("/stations", `{"name":" "}`).status() == 400
  })
}
