// Shows each spike as its name, and its time's digits and scale.
fn spikes(text: [u8]) -> List<Text> {
  var parser = Parser(), found = List<Text>()
  for line in text.split('\n') {
    if parser.parse(line) is some(spike) {
      found.push("{spike.name.utf8_lossy()} {spike.time.digits()}e{spike.time.scale()}")
    }
  }

  found
}

test "comments, blank lines and spacing are dropped" {
  expect spikes("# rat 7\n\n a\t, 12 \r\n  # b,1\nb,4.3e-02") == ["a 12e0", "b 43e-3"]
}

test "a heading is skipped" {
  heading = each("unit,time", "cell id, spike_times (s)", ",time", "unit,time,amplitude")
  expect spikes("# rat 7\n\n{heading}\na,1") == ["a 1e0"]
}

test "a heading may have any mix of capitals, and a name keeps its own" {
  heading = each("unit,Time", "Unit,Time", "UNIT,TIME", "Unit,Spike Time", "unit,tImEs")
  expect spikes("{heading}\nTime,1") == ["Time 1e0"]
  expect spikes("a,1\n{heading}") fails :not_name_and_time
}

test "only the first line can be a heading, and only by its second field" {
  expect spikes("time,1") == ["time 1e0"]
  text = each("a,1\nunit,time", "unit,time\nunit,time", "time", "time,unit", "a,1,time")
  expect spikes(text) fails :not_name_and_time
}

test "a line that starts with # is a comment, unless it's one word, a comma and a number" {
  for line in [
    "#", "# a,0.1", "#\ta,0.1", "#unit,time", "#a b,1", "#a,1 s", "#a,1,2", "#a,", "#1",
  ] {
    expect spikes("{line}\nunit,time\na,1") == ["a 1e0"]
  }

  for line in ["#1,0.1", "#a , -1e3", " #a,\t.5 ", "##,1", "#,1", "# ,1"] {
    expect spikes(line) fails :leading_hash
  }
}

test "a second field that starts like a number doesn't make a heading" {
  expect spikes("a,{each("", " ")}{each("0", "9", "+", "-", ".")}time") fails :not_name_and_time
  expect spikes("1,(time)\na,1") == ["a 1e0"]
}

test "a comment or a heading may have a semicolon, though a name may not" {
  expect spikes("# rat;7,1\nunit;id,time;s\na,1") == ["a 1e0"]
  expect spikes("{each(";", "a;", ";a", "a ; 0")},1") fails :semicolon
}

test "a time has to be one decimal number" {
  line = each(
    "a",
    "a 1",
    "a,",
    "a,.",
    "a,1,",
    "a,b,1",
    "a,1 2",
    "a,1e",
    "a,e1",
    "a,1e1.5",
    "a,1.2.3",
    "a,--1",
    "a,0x1",
    "a,1_0",
    "a,1s",
    "a,inf",
    "a,nan",
  )
  expect spikes(line) fails :not_name_and_time
  expect spikes(concat(["a,1", [0xff]])) fails :not_name_and_time
}

test "a time is written with six decimals" {
  expect line_of("a", 1200) == "a,0.001200\n" and line_of("b", 12_000_000) == "b,12.000000\n"
}
