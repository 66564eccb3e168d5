import server/scenarios { power_loss, start }
import ./fixtures { learn_all }
import ./scenes {
  compare_at_noon, engineer, listed, maintainer, merge_templates, ship, templates_for, with_server,
}

with scenarios

test "a chain of merges keeps every count, id, value and line" {
  with_server(() => {
    _ = ship(["link up", "link up"], at: "2027-03-01T11:00:00Z")
    _ = ship(["link  down", "link failed"])
    expect compare_at_noon().int_at("appeared.total") == 2
    expect merge_templates(1, 2).text_at("text") == "link  <*>"
    expect merge_templates(2, 3).int_at("id") == 3
    expect merge_templates(1, 3).int_at("count") == 4
    power_loss()
    start([])

    expect engineer().get("/templates").int_at("templates.size") == 1
    for i, text in ["link up", "link up", "link  down", "link failed"] {
      line = engineer().get("/lines/{i + 1}")
      expect line.text_at("text") == text and line.int_at("template") == 3
    }

    for id in 1..=3 {
      template = engineer().get("/templates/{id}")
      expect template.int_at("id") == 3 and template.json_at("old_ids") == "[1,2]"
      expect template.text_at("first_seen") == "2027-03-01T11:00:00Z"
      expect engineer().get("/templates/{id}/values").json_at("blanks.0.common.0")
        == `{"value":"up","count":2}`
      days = engineer()
        .get("/templates/{id}/counts?from=2027-03-01T00:00:00Z&to=2027-03-02T00:00:00Z&step=day")
      expect days.int_at("counts.0.count") == 4
    }

    expect listed(compare_at_noon()).is_empty()
    expect ship(["link failed"]).int_at("lines.0.template") == 3
  })
}

test "a merge never changes a pinned template" {
  with_server(() => {
    _ = ship(["link up", "link down", "link slow"])
    _ = maintainer().put("/templates/1/pin", "")
    expect merge_templates(1, 2).text_at("error") == "pinned"
    expect merge_templates(2, 1).text_at("error") == "pinned"

    // A pinned template can take in one that it already covers. An old id pins its survivor.
    _ = merge_templates(2, 3)
    expect maintainer().put("/templates/2/pin", "").int_at("id") == 3
    _ = maintainer().delete("/templates/1/pin")
    expect merge_templates(1, 3).int_at("count") == 3
  })
}

test "a quoted alarm word stays out of a pinned template, even if a merge is asked for" {
  with_server(() => {
    expect templates_for(["Job state changed to 'done'.", "Job state changed to 'queued'."])
      == [1, 1]
    expect maintainer().put("/templates/1/pin", "").status() == 200
    expect templates_for(["Job state changed to 'failed'.", "Job state changed to 'running'."])
      == [2, 1]

    refused = merge_templates(2, 1)
    expect refused.status() == 409 and refused.text_at("error") == "pinned"
    expect [1, 2].map(id => engineer().get("/templates/{id}").int_at("count")) == [3, 1]
  })
}

test "a merge of different inner alarms takes any of those, but no whole one, and never widens" {
  with_server(() => {
    expect templates_for(["mail relay said status:ok", "mail relay said status:failed"]) == [1, 2]
    expect merge_templates(2, 1).text_at("text") == "mail relay said <*>"
    expect templates_for([`mail relay said x\tpanic`]) == [1]
    expect templates_for(["mail relay said panic", "mail server said status:ok"]) == [3, 4]

    merged = engineer().get("/templates/1")
    expect merged.text_at("text") == "mail relay said <*>" and merged.int_at("count") == 3
  })
}

test "a merge needs two templates of one length" {
  with_server(() => {
    _ = ship(["link up", "link is up"])
    expect merge_templates(1, 2).status() == 409
    expect merge_templates(1, 9).status() == 404 and merge_templates(9, 1).status() == 404
    expect merge_templates(1, 1).int_at("count") == 1
  })
}

const three_kinds: List<Str> = ["disk is full", "disk was filled", "user logged in"]

test "a merge from an old id is refused, and names the survivor" {
  with_server(() => {
    _ = ship(three_kinds)
    _ = merge_templates(2, 1)
    for body in [`{"into":3}`, `{"into":3,"and_covered":true}`] {
      refused = maintainer().post("/templates/2/merge", body)
      expect refused.status() == 409 and refused.text_at("error") == "already_merged"
      expect refused.text_at("message").contains("template 1.")
    }

    (first, third) = (engineer().get("/templates/1"), engineer().get("/templates/3"))
    expect first.text_at("text") == "disk <*> <*>" and first.int_at("count") == 2
    expect first.json_at("old_ids") == "[2]"
    expect third.text_at("text") == "user logged in" and third.int_at("count") == 1

    merged = merge_templates(1, 3)
    expect merged.int_at("count") == 3 and merged.json_at("old_ids") == "[1,2]"
  })
}

test "a merge is safe to repeat, and may be into an old id" {
  with_server(() => {
    _ = ship(three_kinds)
    first = merge_templates(2, 1)
    for into in [1, 2] {
      again = merge_templates(2, into)
      expect again.status() == 200 and again.body == first.body
    }

    expect merge_templates(2, 99).status() == 404
    merged = merge_templates(3, 2)
    expect merged.int_at("id") == 1 and merged.int_at("count") == 3
    expect merged.json_at("old_ids") == "[2,3]"
  })
}

test "an old id is refused ahead of a pin or a difference in length" {
  with_server(() => {
    _ = ship(three_kinds + ["bye now"])
    _ = merge_templates(2, 1)
    expect maintainer().put("/templates/2/pin", "").int_at("id") == 1
    for into in [3, 4] {
      expect merge_templates(2, into).text_at("error") == "already_merged"
    }

    expect merge_templates(1, 3).text_at("error") == "pinned"
  })
}

test "a merge takes in the other templates that it covers only if it's asked to" {
  with_server(() => {
    _ = ship(["hi ann", "hi bo", "hi cy", "hi di", "hi failed", "bye ann"])
    _ = maintainer().put("/templates/4/pin", "")
    merged = merge_templates(2, 1)
    expect merged.json_at("old_ids") == "[2]" and merged.int_at("covered_left") == 1

    swept = maintainer().post("/templates/2/merge", `{"into":1,"and_covered":true}`)
    expect swept.json_at("old_ids") == "[2,3]" and swept.int_at("count") == 3
    expect swept.int_at("covered_left") == 0
  })
}

test "covered templates are merged a few at a time, oldest first" {
  var state = State {}
  _ = learn_all(edit state, ["hi ann", "hi bo", "hi cy", "hi di", "hi ed"])
  merge(edit state, 1, 3)
  expect merge_covered(edit state, 3, limit: 2) == 1 and state.old_ids(3) == [1, 2, 4]
  expect merge_covered(edit state, 3, limit: 2) == 0 and state.old_ids(3) == [1, 2, 4, 5]
}
