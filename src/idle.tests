import ./hardware { Hardware }

const start = Moment.epoch()

fn computer(name: Str) -> Hardware {
  Hardware { board: name, disk: name, network: name, cpu: name, gpu: name, memory: name }
}

test "a machine is idle from the very moment that its days have passed" {
  machine = Machine {
    id: 1,
    name: none,
    hardware: computer("X"),
    last_turn: 1,
    activated_at: start - 24h * 400,
    last_seen_at: start,
  }

  days = each(1, 14, 365)
  (limit, end) = (IdleLimit { days }, start + 24h * days)
  expect limit.is_idle(machine, end) and not limit.is_idle(machine, end - 1ms)
  expect not limit.is_idle(machine, start - 24h * days)
  expect not IdleLimit { days: none }.is_idle(machine, end)
}
