fn carry_line(line: Str, observed: Str) -> Carried {
  carry(Record.parse(line), Date.parse(observed) else panic("that's a date"))
}

// The height after one day, at a rate in nanometres a day.
fn height_next_day(height_um: Int, rate: Int) -> Int {
  carry_line("A R 2020-01-01 {height_um} 0 {rate} 0", "2020-01-02").height_um
}

// The sigma after one day, from the height's in micrometres and the rate's in nanometres a day.
fn sigma_next_day(height_sigma: Int, rate_sigma: Int) -> Int {
  carry_line("A R 2020-01-01 0 {height_sigma} 0 {rate_sigma}", "2020-01-02").sigma_um
}

test "a benchmark that sinks 5 mm a year is 78 mm lower after 15 and a half years" {
  expect carry_line("HV1041 RVD2011 2011-06-15 12345678 2000 -13690 550", "2027-01-07") == Carried {
    id: "HV1041",
    realization: "RVD2011",
    elapsed_days: 5685,
    height_um: 12_267_850,
    sigma_um: 3712,
  }
}

test height_next_day {
  10, 499   => 10
  10, 500   => 11
  10, -500  => 10
  10, -501  => 9
  -10, -499 => -10
  -10, -500 => -11
  -10, 500  => -10
  -10, 501  => -9
  0, 500    => 1
  0, -500   => -1
  0, -499   => 0
  1, -1500  => -1
}

test sigma_next_day {
  0, 0           => 0
  0, 1           => 1
  3, 4000        => 5
  3, 4001        => 6
  99999999999, 0 => 99999999999
  99999999999, 1 => 100000000000
}

test "a leap day counts" {
  expect carry_line("A R 2024-02-28 0 0 -1000 0", "2024-03-01").height_um == -2
  expect carry_line("A R 2100-02-28 0 0 -1000 0", "2100-03-01").height_um == -1
}

test "a sinking benchmark was higher before its epoch, and is less certain there too" {
  carried = carry_line("A R 2020-01-11 500 30 -2000 4000", "2020-01-01")
  expect (carried.elapsed_days, carried.height_um, carried.sigma_um) == (-10, 520, 50)
}

test "the largest record is carried exactly across the whole calendar" {
  numbers = "-99999999999 99999999999 -999999999 999999999"
  forward = carry_line("A R 0000-01-01 {numbers}", "9999-12-31")
  expect (forward.height_um, forward.sigma_um) == (-3_752_423_996_347, 3_653_792_693_777)

  back = carry_line("A R 9999-12-31 {numbers}", "0000-01-01")
  expect (back.height_um, back.sigma_um) == (3_552_423_996_349, 3_653_792_693_777)
}
