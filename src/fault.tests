test "a repair's id has its fault, its count and its time, and gives the fault back" {
  fault = Fault(each(Kind.all), "high-st_2")
  id = fault.repair_id(3, Moment.from_ms(1_500))
  expect id == "{fault.kind.name}.high-st_2.3.1500" and Fault.from_repair_id(id) == fault
}
