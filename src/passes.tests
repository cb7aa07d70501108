import ./samples { Bit, desk }

const start = Moment.epoch()

fn on_day(day: Int) -> Moment { start + 24h * day }

fn Passes.ask(edit self, hardware: Hardware, today: Int, days: OfflineDays) -> NoPass? {
  @add(Pass { hardware, expires_at: on_day(today + days) }, on_day(today))
}

test "a shorter pass doesn't cut a longer one short, and each has expired at its very moment" {
  var passes = Passes()
  expect passes.ask(desk, 0, 14) is none and passes.ask(desk, 0, 1) is none
  expect passes.offline_until(on_day(14) - 1ms) == on_day(14)
  expect passes.offline_until(on_day(14)) is none
}

test "unlike hardware is the first reason, and an expired pass makes room" {
  var passes = Passes()
  for i in 0..10 {
    expect passes.ask(Hardware { ..desk, network: "{i}" }, 0, 1 + i) is none
  }

  other = Hardware { ..desk, board: "other", disk: "other" }
  expect passes.ask(other, 0, 1) == :unlike_hardware and passes.ask(desk, 0, 1) == :too_many_passes
  expect passes.ask(desk, 1, 1) is none
}

// ## A plain model
// It keeps every pass that was ever given, and works out each reason from those.

type Network = Int where 0 <= it < 12
data Ask { board: Bit, disk: Bit, network: Network, days: OfflineDays, days_later: Bit }
type Asks = List<Ask> where it.size <= 40

test "passes are given just as if all of them were kept" (asks: Asks, crowd: Network) {
  // Drawn labels would seldom come to ten sets by themselves.
  crowding = List.filled_by(crowd, network => {
    Ask { board: 0, disk: 0, network, days: 5 + network, days_later: 0 }
  })

  var passes = Passes(), given = List<(Hardware, Int)>(), today = 0
  for ask in crowding + asks {
    today += ask.days_later
    hardware = Hardware {
      ..desk,
      board: "{ask.board}",
      disk: "{ask.disk}",
      network: "{ask.network}",
    }

    var labels = List<Hardware>()
    for (held, last_day) in given {
      if today < last_day { labels.push_unique(held) }
    }

    reason: NoPass? = if labels.any(held => not are_similar(held, hardware)) {
      :unlike_hardware
    } else if labels.size == 10 and not labels.has(hardware) {
      :too_many_passes
    } else {
      none
    }

    expect passes.ask(hardware, today, ask.days) == reason
    if reason is none { given.push((hardware, today + ask.days)) }
    ends = given.filter(each => today < each.1).map(each => on_day(each.1))
    expect passes.offline_until(on_day(today)) == ends.max()
  }
}
