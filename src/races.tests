// Ticks that race the close of voting, or a crash.
import tasks
import server/scenarios { set_disk_fault, wait }
import ./hosting
import ./main { play }
import ./results { Outcome }
import ./testing/accounts { reader, signed_in }
import ./testing/club { close, seen_now, tick, vote, voting_season }

with scenarios

test "when readers race the close, the ticks that count are just those that were accepted" {
  closer = each(0..4)  // Each choice gets its own share of orders.
  play(() => {
    host = signed_in("host")
    id = voting_season(host, 1, ["Emma", "Dune"])
    vote(host, id, ["Emma"])
    readers = ["ann", "bo", "cy"].map(name => reader(name))
    (ticking, closing) = (tick(host, id, "Dune"), Server.hosting.close_voting(seen_now(host, id)))
    replies = simulate(only: [], () => tasks.map_index(4, i => {
      if i == closer {
        host.post_call(closing)
      } else {
        readers[(i + 3 - closer) % 4].post_call(ticking)
      }
    }))

    expect replies[closer].status() == 200
    accepted = replies.count(reply => reply.status() == 200) - 1
    Outcome { winners, ballots, .. } = host.send(Server.results.outcome(id)) else never
    expect ballots.count(ballot => ballot.ticks.has(1)) == accepted
    expect winners == [if accepted > 1 { 1 } else { 0 }]
  })
}

// A simulation of a scene only has time for a few orders, so this tries all 24 in which four calls
// can arrive. The disk is slow, so each arrives before those ahead of it are saved.
test "in whatever order ticks and the close arrive, just those ahead of the close count" {
  var order = List<Int>()
  for call in 0..4 { order.insert(each(0..=call), call) }
  play(() => {
    (host, ann) = (signed_in("host"), reader("ann"))
    id = voting_season(host, 1, ["Emma", "Dune", "Kim"])
    vote(ann, id, ["Emma"])
    racing = [
      ann.new_call(tick(ann, id, "Emma", is_ticked: false)),
      ann.new_call(tick(ann, id, "Dune")),
      host.new_call(tick(host, id, "Kim")),
      host.new_call(Server.hosting.close_voting(seen_now(host, id))),
    ]

    turns = List.filled_by(4, call => order.find(call) else never)
    set_disk_fault(:slow(1s))
    replies = tasks.map_index(4, call => {
      wait(100ms * turns[call])
      racing[call].send()
    })

    set_disk_fault(:ok)
    in_time = turns.map(turn => turn <= turns[3])
    expect replies.map(reply => reply.status()) == in_time.map(it => if it { 200 } else { 400 })
    ticked = [not in_time[0], in_time[1], in_time[2]]
    Outcome { winners, ballots, .. } = host.send(Server.results.outcome(id)) else never
    expect [0, 1, 2].map(book => ballots.any(ballot => ballot.ticks.has(book))) == ticked
    expect winners == [ticked.find(true) else 0]
  })
}

test "a tick that was accepted counts, even if the server crashes or its disk fails" {
  play(() => {
    host = signed_in("host")
    id = voting_season(host, 1, ["Emma", "Dune", "Kim"])
    vote(host, id, ["Kim"])
    ticking = tick(host, id, "Dune")
    reply = simulate(() => host.post_call(ticking))
    if reply.end != :status(200) { host.send(ticking) }
    close(host, id)
    expect host.send(Server.results.outcome(id))?.winners == [1]
  })
}
