fn caps_in(text: Str) -> Text {
  if MaxChanges.read(text) is some(read) { "{read}" } else { "refused" }
}

fn caps_up_to(count: Size) -> Text { List.filled_by(count, at => "{at + 1}").join(",") }

test caps_in {
  "0"                    => "0"
  "25,0,1000000,9"       => "0,9,25,1000000"
  "05"                   => "5"
  caps_up_to(20)         => caps_up_to(20)
  caps_up_to(21)         => "refused"
  "1000001"              => "refused"
  "99999999999999999999" => "refused"
  "2,5,2"                => "refused"
  "5,05"                 => "refused"
  ""                     => "refused"
  "2,,5"                 => "refused"
  "2,"                   => "refused"
  "2, 5"                 => "refused"
  "-1"                   => "refused"
  "+1"                   => "refused"
  "1.5"                  => "refused"
  "ten"                  => "refused"
}
