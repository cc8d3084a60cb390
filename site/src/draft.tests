test read_spacing {
  "1"   => 1
  "10"  => 10
  " 5 " => 5
  "0"   => none
  "11"  => none
  "2.5" => none
  "-5"  => none
  "5s"  => none
  ""    => none
}
