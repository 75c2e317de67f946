import server/scenarios
import ./main
import ./scenes {
  appoint_stewards, correct, is_barred, is_refusal, new_recorder, pass_count, sign_up, status_of,
  upload, withdraw,
}

fn serve_with_small_quota() -> u8 {
  main.serve(attachments.Options { max_bytes_per_owner: 100, max_files_per_owner: 2 }) catch _ {
    return 1
  }

  0
}

test "a station that has used up its quota leaves the others theirs" with scenarios {
  // The third capture goes past either the number of captures, or their bytes.
  (size, status, code) = each((1, 507, "too_many_files"), (50, 403, "over_quota"))

  // Ann's allowance has no pass to spare for the one that's refused.
  scenarios.run(serve_with_small_quota, settings: ["PASSES_PER_DAY=3"], () => {
    ann = sign_up("ann")
    (one, two, three) = (new_recorder(ann), new_recorder(ann), new_recorder(sign_up("bob")))
    expect upload(one, "a".repeat(size)).status() == 202
    expect upload(one, "b".repeat(size)).status() == 202
    refused = upload(one, "c".repeat(size))
    expect is_refusal(refused, status, code)
    expect pass_count(ann) == 2
    expect upload(one, "b".repeat(size)).status() == 200

    expect upload(two, "a".repeat(size)).status() == 202
    expect upload(three, "a".repeat(size)).status() == 202
  })
}

test "a correction counts toward its station's quota, and a withdrawal refunds none"
    with scenarios {
  (size, status, code) = each((1, 507, "too_many_files"), (50, 403, "over_quota"))
  scenarios.run(serve_with_small_quota, () => {
    ann = sign_up("ann")
    (one, two) = (new_recorder(ann), new_recorder(ann))
    first = upload(one, "a".repeat(size)).text_at("id")
    second = scenes.decoded(ann, correct(ann, first, 1))
    refused = correct(ann, second, 2)
    expect is_refusal(refused, status, code)
    expect status_of(ann, second) == "decoded"
    expect correct(ann, first, 1).status() == 200

    expect withdraw(ann, second).status() == 202
    expect upload(one, "b".repeat(size)).status() == status
    expect upload(two, "b".repeat(size)).status() == 202
  })
}

test "a suspended station is told so, even if it has used up its quota" with scenarios {
  (size, code) = each((1, "too_many_files"), (50, "over_quota"))
  scenarios.run(serve_with_small_quota, () => {
    (sue, _) = appoint_stewards()
    ann = sign_up("ann")
    one = new_recorder(ann)
    first = upload(one, "a".repeat(size)).text_at("id")
    expect upload(one, "b".repeat(size)).status() == 202

    expect scenes.suspend(sue, 1).status() == 200
    for refused in [upload(one, "c".repeat(size)), correct(ann, first, 1)] {
      expect is_barred(refused)
    }

    expect scenes.reinstate(sue, 1).status() == 200
    expect upload(one, "c".repeat(size)).text_at("error") == code
  })
}
