fn lux_of(sent: Str) -> Text {
  report = json.decode<Report>("\{\"lux\": {sent} , \"lamp_ma\": 0}") catch _ { return "not JSON" }
  reading = report.reading() catch _ { return "refused" }
  if reading.lux is some(lux) { "{lux}" } else { "no reading" }
}

test lux_of {
  "0"                     => "0"
  "-0"                    => "0"
  "3.0"                   => "3"
  "1000000"               => "1000000"
  "null"                  => "no reading"
  "-1"                    => "no reading"
  "-10.00"                => "no reading"
  "-99999999999999999999" => "no reading"
  "1000001"               => "refused"
  "99999999999999999999"  => "refused"
  "3.4"                   => "refused"
  "-0.5"                  => "refused"
  "-1.5"                  => "refused"
  "-1e-3"                 => "refused"
  "-1.0e-3"               => "refused"
  `"-1"`                  => "refused"
  "false"                 => "refused"
  "-"                     => "not JSON"
}
