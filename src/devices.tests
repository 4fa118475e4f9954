import ./helpers { refusal, sheet }

fn devices(rows: [Str]) -> Devices {
  read_devices(sheet(["volume,device"] + rows), ["a001", "b001"])
}

test "volumes that share a device have one home" {
  list = devices(["Media,RAID", "Mirror,RAID", "media,raid", "Shuttle,Shuttle"])
  expect list.home(Name("MEDIA")) == :drive(Name("RAID"))
  expect list.home(Name("Mirror")) == :drive(Name("RAID"))
  expect list.home(Name("Shuttle")) == :drive(Name("Shuttle"))
}

test "a volume that isn't listed isn't taken for a device of its own" {
  expect devices(["Media,RAID"]).home(Name(each("Medai", "RAID"))) == :unlisted
}

test "a camera card isn't a drive, under any name" {
  list = devices(["A001,CFast 7", "Spare,CFast 7", "Untitled,B001"])
  expect list.home(Name(each("A001", "B001", "Spare", "Untitled"))) == :camera_card
}

test "a volume can't be on two devices" {
  expect refusal(() => { _ = devices(["Media,RAID", "media,Shuttle"]) })
    == "test.csv:3: media is already listed on RAID"
}

test "a volume can't stand for its device" {
  expect refusal(() => { _ = devices(["Mirror,Media", "Media,RAID"]) })
    == "test.csv:2: Media isn't a device, but a volume on RAID"
}

test "a cell that only looks blank isn't a second device" {
  blank = each("\u{a0}", "\u{3000} ", "\u{200b}")
  expect refusal(() => { _ = devices(["Media,RAID", "Mirror,{blank}"]) })
    == "test.csv:3: the device is blank"
}

test "a device isn't made into two by what can't be seen in its name" {
  list = devices(["Media,SSD 1", "Mirror,{each("SSD\u{a0}1", "SSD  1", "SSD 1\u{200b}")}"])
  expect list.home(Name("Mirror")) is :drive(device) and device.key == "ssd 1"
}

// What people type for "unknown" or "as above", in several scripts, and what may come between.
const marks = "?-._*/#()+=~^'—…¿？”\u{3003} \u{a0}\u{200b}"

fn typed(chosen: [u8]) -> Text {
  choices = marks.char_list()
  chosen.map(mark => "{choices[Int(mark) % choices.size]}").join("")
}

test "a device needs more than marks and spaces for its name" (before: List<u8>, after: List<u8>) {
  message = refusal(() => {
    _ = devices(["Media,RAID", "Mirror,{typed(before + after)}"])
  })

  expect message.starts_with("test.csv:3: the device ")

  for word in ["a", "7", "É", "硬盘", "٣", "💾"] {
    name = "{typed(before)}{word}{typed(after)}"
    expect devices(["Mirror,{name}"]).home(Name("Mirror")) == :drive(Name(name))
  }
}

fn read_back(rows: [Str]) -> List<Text> {
  read_devices(sheet(["volume,device,Read Back"] + rows), []).read_back.keys()
}

test "read_back is a volume's own, and is yes, no or blank in any case" {
  expect read_back(["Media,RAID,Yes", "media,RAID,YES", "Mirror,RAID,NO", "Mirror,RAID,"])
    == ["media"]
  expect devices(["Media,RAID"]).read_back.is_empty()

  word = each("y", "true", "1")
  expect refusal(() => { _ = read_back(["Media,RAID,{word}"]) })
    == "test.csv:2: the read_back \"{word}\" isn't yes, no or blank"
}

test "a volume can't have both answers" {
  other = "MEDIA,RAID,{each("no", "")}"
  message = "MEDIA has yes under read_back in another row, but not here"
  expect refusal(() => { _ = read_back(["Media,RAID,yes", other]) }) == "test.csv:3: {message}"
  expect refusal(() => { _ = read_back([other, "Media,RAID,yes"]) }) == "test.csv:2: {message}"
}
