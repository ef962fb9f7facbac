import calls { Edit }
import tasks
import server/scenarios { anonymous, kill, start }
import server/two_worlds
import ./account { joined, signed_in }
import ./club { close, counted_season, seen_now, tick, vote, voting_season }
import ./hosting
import ./main { play }
import ./people { reader }

with scenarios

test "a closed vote gives its winners and its ballots, and still does after a restart" {
  play(() => {
    (id, ann) = counted_season(signed_in("host"))
    kill()
    start([])
    Outcome { winners, ballots } = ann.send(Server.results.outcome(id)) else never
    expect winners == [3, 1, 4, 5]
    expect ballots.map(it => it.name) == ["ann", "bo", "cy", "di", "ed", "Host"]
    expect ballots.map(it => it.ticks.size) == [3, 2, 2, 2, 2, 0]
    expect joined("mal").send(Server.results.outcome(id)) fails e and e.code == "waiting"
  })
}

test "a season's count isn't touched by another's deletion, or by a voter's leaving" {
  play(() => {
    (host, (ann, ann_id)) = (signed_in("host"), people.invited("ann"))
    (kept, dropped) =
      (voting_season(host, 1, ["Emma", "Dune"]), voting_season(host, 1, ["Emma", "Dune"]))
    vote(ann, kept, ["Dune"])
    vote(host, dropped, ["Emma"])
    host.send(Server.hosting.delete(seen_now(host, dropped)))
    host.send(Server.people.set_disabled(ann_id, true))
    close(host, kept)
    expect host.send(Server.results.outcome(kept))?.winners == [1]
  })
}

// The scene is played twice, and Ann's ballot differs in which books it has and how many. Everyone
// else then makes every call that the server has, and the test fails if any reply differs.
test "until voting closes, nobody else can tell what's on a ballot, not even the host" {
  set_time_limit(5m)
  two_worlds.run(
    play,
    worlds => {
      (host, ann, bo) = (signed_in("host"), reader("ann"), reader("bo"))
      id = voting_season(host, 1, ["Emma", "Dune", "Kim"])
      vote(bo, id, ["Emma"])
      _ = worlds.secretly_either(
        owner: ann,
        outsiders: [host, bo, anonymous()],
        () => ann.post_call(tick(ann, id, "Emma")),
        () => {
          vote(ann, id, ["Dune"])
          ann.post_call(tick(ann, id, "Kim"))
        },
      )

      details = seen_now(host, id).value.details
      _ = host.send(Server.hosting.update(id, Edit.of(details, details)))
    },
    except: ["POST /_calls/hosting/close_voting"],
  )
}

test "when readers race the close, the ticks that count are just those that were accepted" {
  play(() => {
    host = signed_in("host")
    id = voting_season(host, 1, ["Emma", "Dune"])
    vote(host, id, ["Emma"])
    readers = ["ann", "bo", "cy"].map(name => reader(name))
    (ticking, closing) = (tick(host, id, "Dune"), Server.hosting.close_voting(seen_now(host, id)))
    replies = simulate(only: [], () => tasks.map_index(4, i => {
      if i < 3 { readers[i].post_call(ticking) } else { host.post_call(closing) }
    }))

    accepted = replies[..3].count(reply => reply.status() == 200)
    Outcome { winners, ballots } = host.send(Server.results.outcome(id)) else never
    expect ballots.count(ballot => ballot.ticks.has(1)) == accepted
    expect winners == [if accepted > 1 { 1 } else { 0 }]
  })
}

test "a tick that was accepted counts, even if the server crashes or its disk fails" {
  play(() => {
    host = signed_in("host")
    id = voting_season(host, 1, ["Emma", "Dune", "Kim"])
    vote(host, id, ["Kim"])
    ticking = tick(host, id, "Dune")
    reply = simulate(() => host.post_call(ticking))
    if reply.end != :status(200) { host.send(ticking) }
    close(host, id)
    expect host.send(Server.results.outcome(id))?.winners == [1]
  })
}
