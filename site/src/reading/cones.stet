// Where Orton's self-supporting cones bend, if they're heated at 60°C (108°F) an hour. A leading
// zero matters, since cone 06 is far cooler than cone 6.
pub table cone_fahrenheit(name: Str) -> Int? {
  "022" => 1087
  "021" => 1112
  "020" => 1159
  "019" => 1252
  "018" => 1319
  "017" => 1360
  "016" => 1422
  "015" => 1456
  "014" => 1485
  "013" => 1539
  "012" => 1582
  "011" => 1607
  "010" => 1657
  "09"  => 1688
  "08"  => 1728
  "07"  => 1789
  "06"  => 1828
  "05"  => 1888
  "04"  => 1945
  "03"  => 1987
  "02"  => 2016
  "01"  => 2046
  "1"   => 2079
  "2"   => 2088
  "3"   => 2106
  "4"   => 2124
  "5"   => 2167
  "6"   => 2232
  "7"   => 2262
  "8"   => 2280
  "9"   => 2300
  "10"  => 2345
  "11"  => 2361
  "12"  => 2383
  else  => none
}
