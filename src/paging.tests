import server/scenarios
import ./rivals { Rivals, with_rivals }
import ./scenes { settle, withdraw }

test "each list takes a limit of 1 to 200, and starts again at a `from` that isn't its own"
    with scenarios {
  with_rivals([], rivals => {
    Rivals { cy, b, c, .. } = rivals
    expect withdraw(cy, c).status() == 202
    settle(cy)

    x = cy.get("/passes/{b}/frames").text_at("frames.0.id")
    lists: List<Text> = ["/passes", "/passes/{b}/frames", "/frames/{x}/receptions", "/leaderboard"]
    first_pages = lists.map(list => cy.get("{list}?limit=1"))
    for at, list in lists {
      for other, page in first_pages {
        from = if other == at { "nonsense" } else { page.text_at("next") }
        expect cy.get("{list}?limit=1&from={from}").body == first_pages[at].body
      }

      expect [0, 200, 201].map(limit => cy.get("{list}?limit={limit}").status()) == [400, 200, 400]
    }
  })
}
