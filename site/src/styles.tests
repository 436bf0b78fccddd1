// What the style sheets may use. The other tests run in a new browser, which would accept anything.
import colors { Color }
import html/css_syntax { find_outside, is_ident_byte, name_size, skip_token, strip_comments }

const main_sheet: Str = embed "../style.css"
const sources = embed "../src/"

// Each one's file name and text.
fn sheets() -> List<(Text, Text)> {
  var found: List<(Text, Text)> = [("style.css", main_sheet)]
  for (name, bytes) in sources {
    if name.ends_with(".css") { found.push((name, bytes.utf8_lossy())) }
  }

  found
}

// Safari 16.4, Chrome 109 and Firefox 121 all know these. Look a word up before you add it. A
// query's `or`, `<` and `>` are left out, since an older iPhone can play the game so long as it has
// none.
const known_words = """
  @container @import @keyframes @media and not hover min-aspect-ratio pointer
  prefers-reduced-motion

  :after :disabled :enabled :has :hover :not :root

  calc( clamp( cubic-bezier( drop-shadow( max( min( minmax( repeat( rgb( var(

  deg dvh em fr px rem s vh vw

  accent-color align-content align-items align-self animation background border border-color
  border-radius border-style border-top bottom box-shadow color container-type content cursor
  display dominant-baseline fill filter flex flex-direction flex-wrap font font-size
  font-variant-numeric font-weight gap grid-area grid-column grid-row grid-template
  grid-template-areas grid-template-columns grid-template-rows height inset justify-content
  justify-self left letter-spacing line-height list-style margin margin-bottom margin-top max-height
  max-width min-height min-width opacity order outline overflow padding padding-inline padding-top
  paint-order place-self pointer-events position rotate scale stop-color stroke stroke-dasharray
  stroke-linecap stroke-linejoin stroke-width text-align text-anchor text-transform touch-action
  transition translate white-space width

  absolute all auto auto-fit baseline block center central coarse column column-reverse contents
  crosshair currentColor dashed ease-in ease-in-out ease-out end forwards grab grabbing grid inherit
  inline inline-flex inline-size middle none normal nowrap reduce relative round row serif solid
  space-around space-between start static tabular-nums transparent uppercase visible wrap
  """

// Safari has this only with a prefix, and the game plays without it.
const optional_words = "user-select"

// The build's own words, and the names of fonts, grid areas and animations.
const own_words = """
  @palette :global Georgia Palatino brief cards controls header picture queue stage arrive
  arrive-on-rack go-up pop unwind
  """

// A declaration, or else the head of a block, with the heads of the blocks that it's in.
data Piece { text: Text, is_head: Bool, within: List<Text> }

const punctuation = ascii_set("\{};")

fn pieces(sheet: Str) -> List<Piece> {
  var found = List<Piece>(), within = List<Text>(), at = 0
  while at < sheet.size {
    end = at + find_outside(sheet[at..], punctuation)
    (text, mark) = (sheet[at..end].trim(), sheet.bytes.get(end))
    if not text.is_empty() { found.push(Piece { text, is_head: mark == '{', within }) }
    if mark == '{' { within.push(text) }
    if mark == '}' { _ = within.pop() }
    at = end + 1
  }

  found
}

// The words that a browser has to know: "@media", ":hover", "calc(", "rem" for 2rem, and so on.
fn words_in(piece: Piece) -> List<Text> {
  text = piece.text
  is_selector = piece.is_head and not text.starts_with("@")
  var found = List<Text>(), at = 0
  if piece.is_head and piece.within.any(head => not head.starts_with("@")) { found.push("nesting") }
  while at < text.size {
    if not is_ident_byte(text[at]) {
      if not is_selector and text[at] is '<' | '>' { found.push("range-syntax") }
      at = skip_token(text, at)
      continue
    }

    end = at + name_size(text[at..])
    (before, name) = (text[..at], text[at..end])
    word = name[name.bytes.skip(0, ascii_set("-0123456789"))..]
    if is_selector {
      if before.ends_with(":") { found.push(":{name}") }
    } else if before.ends_with("@") {
      found.push("@{name}")
    } else if not (word.is_empty() or name.starts_with("--") or before.ends_with("#")) {
      found.push(if text[end..].starts_with("(") { "{word}(" } else { word })
    }

    at = end
  }

  found
}

fn unknown_words(sheet: Str) -> List<Text> {
  allowed = "{known_words} {optional_words} {own_words}"
  words = pieces(strip_comments(sheet)).flat_map(words_in)
  words.filter(word => not allowed.words().list().has(word))
}

test "the sheets use only what the oldest browsers know" {
  expect sheets().any(((name, _)) => name == "scene.css")
  unknown = sheets().flat_map(((name, sheet)) => unknown_words(sheet).map(word => "{name}: {word}"))
  expect unknown == []
}

test "what's too new is noticed, wherever it is in a sheet" {
  (sheet, word) = each(
    (`@container style(--a: 1) { p { order: 1 } }`, "style("),
    (`@media (hover) { @container not style(--a: 1) { p { order: 1 } } }`, "style("),
    (`@starting-style { p { opacity: 0 } }`, "@starting-style"),
    (`@media (width > 30rem) { p { order: 1 } }`, "range-syntax"),
    (`p:popover-open { order: 1 }`, ":popover-open"),
    (`p { order: 1; b { order: 2 } }`, "nesting"),
    (`p { content: "}"; text-wrap: none }`, "text-wrap"),
    (`p { grid-template-rows: subgrid }`, "subgrid"),
    (`p { margin: -1.5lh }`, "lh"),
    (`p { --tint: color-mix(var(--a), #fff) }`, "color-mix("),
  )
  expect unknown_words(sheet) == [word]
}

// The head of the block that style.css's table gives this name.
fn head_named(name: Str) -> Text {
  rows = main_sheet.lines().filter_map(line => line.strip_prefix(" *   {name}  "))
  query = rows.first_where(row => row.ends_with(")")) else panic("the table has no such name")
  "@media /* {name} */ {query.trim()}"
}

// Removes every comment but those that name a query.
fn keeping_names(sheet: Str) -> Text {
  sheet.split_text("@media /*").list().map(strip_comments).join("@media /*")
}

// A query about the height alone, as for the tip, needs no name.
test "each query about the window's width or shape has a name, and is as style.css gives it" {
  outer = ["desk", "not desk", "narrow", "small picture"].map(head_named)
  inner = ["sideways", "upright"].map(head_named)
  for (_, sheet) in sheets() {
    for piece in pieces(keeping_names(sheet)).filter(it => it.text.starts_with("@media")) {
      if inner.has(piece.text) {
        expect piece.within == [head_named("not desk")]
      } else if ["/*", "width", "aspect-ratio"].any(part => piece.text.contains(part)) {
        expect outer.has(piece.text)
      }
    }
  }
}

fn size_color(width: Int, name: Str) -> Color {
  rule = pieces(strip_comments(main_sheet)).filter(it => it.within == [".size-{width}"])
  value = rule.filter_map(it => it.text.strip_prefix("{name}: ")).first() else panic("it isn't set")
  colors.parse(value) else panic("it isn't a color")
}

fn tint(enamel: Color, share: F64) -> Color {
  (a, b) = (enamel.to_oklab(), colors.rgb(0xff, 0xfa, 0xf0).to_oklab())
  colors.oklab(b.0 + share * (a.0 - b.0), b.1 + share * (a.1 - b.1), b.2 + share * (a.2 - b.2))
}

test "each size's glaze and nested chip are tints of its enamel" {
  for width in 24..=68 by 4 {
    enamel = size_color(width, "--enamel")
    expect size_color(width, "--glaze") == tint(enamel, 0.32)
    expect size_color(width, "--nested") == tint(enamel, 0.4)
  }
}
