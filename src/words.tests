const marks: List<Char> = ` a#$'"\`.char_list()

test "a line with only plain spaces has the words that a shell would find" {
  size = each(0..=6)
  for number in 0..marks.size.pow(size) {
    var line = ""
    for at in 0..size {
      line.push_char(marks[number / marks.size.pow(at) % marks.size])
    }

    expect split(line)?.words == shlex.split(line, skip_comments: true)
  }
}

expect split("a#b '#' #c # d") == Split { words: ["a#b", "#"], comment: "c # d" }
