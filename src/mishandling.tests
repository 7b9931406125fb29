import codec

fn shown(mishandling: Mishandling, text: [u8]) -> Text {
  mishandling.pieces(text)
    .map(piece => match piece {
      :literal(word) => "<{word.utf8_lossy()}>"
      :pattern(word) => "pattern<{word.utf8_lossy()}>"
      :option(word) => "option<{word.utf8_lossy()}>"
      :code(byte) => "code<{Char(byte)}>"
      :broken => "broken"
      :joined => "joined"
      :unfinished(bytes) => "unfinished<{codec.hex(bytes)}>"
    })
    .join("")
}

test "splitting and wildcards" {
  expect shown(:split, " a  *\tc\nd\re ") == "<a><*><c><d\re>"
  expect shown(:split, " ") == ""
  expect shown(:wildcard, "a *") == "pattern<a *>"
  expect shown(:wildcard, "[a") == "<[a>"
  expect shown(:unquoted, "a * [b c]") == "<a>pattern<*><[b><c]>"
}

test "reading by lines" {
  expect shown(:lines, " a b\n\nc\\") == "< a b><c\\>"
  expect shown(:read, " a  b\t\n\n c") == "<a  b><c>"
  expect shown(:read, `a\b\\c`) == `<ab\c>`
  expect shown(:read, "a\\\n b") == "<a b>"
  expect shown(:read, `\ a\  `) == "< a >"
  expect shown(:read, `a \  `) == "<a>"
  expect shown(:read, "a\nb\\") == "<a>joined"
}

test "the other words that some shell's read makes of a name" {
  expect other_reads(`a b \x`) == [copy "a b".bytes]
  expect other_reads(`a b\ `) == [copy "a b ".bytes]
  expect other_reads(`\  \ `) == [copy " ".bytes, [0x01]]
  expect other_reads(each("a b ", `a b\`, "a\nb \\x")).is_empty()
}

test "a name that ends partway through a character" {
  way: Mishandling = each(:lines, :read)
  expect shown(way, ['a', 0xe9]) == "unfinished<e9>"
  expect shown(way, [0xe9, 0xe2, 0x82]) == "unfinished<e282>"
  expect shown(way, ['a', '\n', 0xf0, 0x9f, 0x98]) == "<a><\u{fffd}>unfinished<f09f98>"
  expect not way.misreads(each("café", "€", "😀")) and not way.misreads([0xe9, 'a', 0x80])
}

test "xargs" {
  expect shown(:xargs, `a 'b c'"d" e\ f '\'`) == `<a><b cd><e f><\>`
  expect shown(:xargs, "a '' \rb\r") == "<a><><b\r>"
  expect shown(:xargs, "old Bob's notes") == "<old>broken"
  expect shown(:xargs, "'a\nb' c") == "broken"
  expect shown(:xargs, `a\`) == "<a\n>joined"
}

test "a leading dash" {
  expect shown(:dash, "-rf") == "option<-rf>"
  expect shown(:dash, "-") == "option<->"
  expect shown(:dash, "./-rf") == "<./-rf>"
}

test "a second shell" {
  expect shown(:eval, "$(reboot)") == "code<$>"
  expect shown(:eval, "Q&A") == "code<&>"
  expect shown(:eval, "~") == "code<~>"
  expect shown(:eval, "notes(1)") == "broken"
  expect shown(:eval, "notes~") == "<notes~>"
}

test "empty parentheses are code only at the start" {
  expect shown(:eval, each("()", "()(sh x)", " \t( \t) y", "()'")) == "code<(>"
  expect shown(:eval, each("f()", "a ()", "./()a", "(1) a", "(())", "(\r)", "''()", "("))
    == "broken"
}

test "a second shell's words" {
  expect shown(:eval, `a 'b (1)'"\"\c"\ d ''`) == `<a><b (1)"\c d><>`
  expect shown(:eval, "'a b'* '*' a#b #c d") == "pattern<a b*><*><a#b>"
  expect shown(:eval, "'*'?") == "code<?>"
  expect shown(:eval, "old Bob's notes?") == "broken"
  expect shown(:eval, `a\`) == `<a\>joined`
}

test "braces are code unless they can't hold a list" {
  expect shown(:eval, each("\{a,b}", "\{1..3}", "b}", "\{a,\{b}}", `{a,\{b}`)) == "code<}>"
  expect shown(:eval, "\{1F-3A}.tmp") == "<\{1F-3A}.tmp>"
}

test "ordinary names pass" {
  expect not each(Mishandling.all).misreads(each("a-1_b.txt", ".profile", "résumé", "50%", "a,b"))
}
