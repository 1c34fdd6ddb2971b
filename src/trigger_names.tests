import ./helpers { at }

test "an id gives back its first name and its time, whatever that name looks like" {
  name = each("x", "a.b", "a@1", "volts.died", "volts.died@5", "#1@2.", "é".repeat(120))
  taken = Id(name)
  expect taken.time() is none and id_in(taken.file_name(:taken), :pending) is none

  id = try id_in(taken.with_time(at(-5)).file_name(:pending), :pending)
  expect id.first_name() == name.first_bytes(200) and id.time() == at(-5)
  expect id.stem() == taken.text and id.dead_logger() is none
}

// Benches already hold such names, so their spelling mustn't change.
test "an armed trigger's name gives its run, and its death's gives the logger" {
  name = ".armed.volts.0123456789abcdef.2@7000000"
  run = try armed_in(name)
  expect (run.logger, run.pass, run.started) == ("volts", 2, at(7)) and run.file_name() == name

  death = run.death_id(at(9))
  expect death.file_name(:pending) == ".pending.volts.0123456789abcdef.died@9000000"
  expect death.dead_logger() == "volts" and death.time() == at(9)
}
