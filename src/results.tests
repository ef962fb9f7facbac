import calls { Edit }
import server/scenarios { anonymous, kill, start }
import server/two_worlds
import ./hosting
import ./main { play }
import ./people
import ./testing/accounts { invited, joined, reader, signed_in }
import ./testing/club {
  close, counted_season, make_awkward_calls, seen_now, tick, vote, voting_season,
}

with scenarios

test "a closed vote gives its winners and its ballots, and still does after a restart" {
  play(() => {
    (id, ann) = counted_season(signed_in("host"))
    kill()
    start([])
    Outcome { winners, ballots, .. } = ann.send(Server.results.outcome(id)) else never
    expect winners == [3, 1, 4, 5]
    expect ballots.map(it => it.name) == ["ann", "bo", "cy", "di", "ed", "Host"]
    expect ballots.map(it => it.ticks.size) == [3, 2, 2, 2, 2, 0]
    expect joined("mal").send(Server.results.outcome(id)) fails e and e.code == "waiting"
  })
}

test "a season's count isn't touched by another's deletion, or by a voter's leaving" {
  play(() => {
    (host, (ann, ann_id)) = (signed_in("host"), invited("ann"))
    (kept, dropped) =
      (voting_season(host, 1, ["Emma", "Dune"]), voting_season(host, 1, ["Emma", "Dune"]))
    vote(ann, kept, ["Dune"])
    vote(host, dropped, ["Emma"])
    host.send(Server.hosting.delete(seen_now(host, dropped)))
    host.send(Server.people.set_disabled(ann_id, true))
    close(host, kept)
    expect host.send(Server.results.outcome(kept))?.winners == [1]
  })
}

// The scene is played twice, and Ann's ballot differs in which books it has, in how many, and in
// which it makes the winner. Everyone else then makes every call that the server has, and the test
// fails if any reply differs.
test "until voting closes, nobody else can tell what's on a ballot, not even the host" {
  set_time_limit(5m)
  two_worlds.run(
    play,
    worlds => {
      (host, ann, bo) = (signed_in("host"), reader("ann"), reader("bo"))
      id = voting_season(host, 1, ["Emma", "Dune", "Kim"])
      vote(bo, id, ["Kim"])
      _ = worlds.secretly_either(
        owner: ann,
        outsiders: [host, bo, anonymous()],
        () => ann.post_call(tick(ann, id, "Emma")),
        () => {
          vote(ann, id, ["Dune"])
          ann.post_call(tick(ann, id, "Kim"))
        },
      )

      details = seen_now(host, id).value.details
      _ = host.send(Server.hosting.update(id, Edit.of(details, details)))
      make_awkward_calls(host, [bo, anonymous()])
    },
    except: ["POST /_calls/hosting/close_voting"],
  )
}
