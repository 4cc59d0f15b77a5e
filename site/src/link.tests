import ./playing { climates_of }

fn game(valley: Int, letters: Str) -> Request {
  :game(link_to(valley, climates_of(letters)) else panic("there's no such link"))
}

test "a link has the valley and a letter for each century, or no run at all" {
  page = "https://example.com/glacier/"
  expect link_to(12, [:snowy, :mild, :warm, :mild])?.address_on(page)
    == "https://example.com/glacier/?valley=12&run=SMWM"
  expect link_to(1_000_000, [])?.address_on(page) == "https://example.com/glacier/?valley=1000000"
}

test "small letters, escapes and an empty run will do, and the rest of an address is ignored" {
  expect request_in("/?from=mail&run=sw&valley=500") == game(500, "SW")
  expect request_in("/?valley=1&run=sMmWw#run=S") == game(1, "SMMWW")
  expect request_in("/?valley=%31%32&run=%53m&x=%E0&&y=?") == game(12, "SM")
  expect request_in("/?valley=2&run=S&valley=x&run=W") == game(2, "S")
  expect request_in("/?valley={"0".repeat(30)}7") == game(7, "")
  expect request_in("/?valley=1000000{each("", "&run", "&run=")}") == game(1_000_000, "")
}

test "a link holds 1,000 centuries, and no more" {
  expect request_in("/?valley=2&run={"W".repeat(1000)}") == game(2, "W".repeat(1000))
  expect request_in("/?valley=2&run={"W".repeat(1001)}") == :mangled
}

test "a valley has to be from 1 to 1,000,000, in plain digits" {
  for valley in [
    "", "0", "1000001", "-3", "%2B3", "+3", "3+", "two", "3.0", "1e3", "0x3", "1,000", "1_000", "٣",
    "99999999999999999999", "18446744073709551619", "%",
  ] {
    expect (valley, request_in("/?valley={valley}")) == (valley, :mangled)
  }

  expect request_in(each("/?valley", "/?run=SS", "/?run=")) == :mangled
}

test "a run has only the three letters" {
  for run in ["SXW", "%E0", "%", "S+W", "S,W", "SW.", "S%00", "ſ", "123"] {
    expect (run, request_in("/?valley=2&run={run}")) == (run, :mangled)
  }
}

test "an address with neither part asks for nothing" {
  for address in ["/", "/?", "/?from=mail", "/?valleys=2&rerun=S", "/#?valley=2", "/valley=2"] {
    expect (address, request_in(address)) == (address, :nothing)
  }
}
