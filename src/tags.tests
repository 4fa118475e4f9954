// Returns the document with one spelling for each tag and character, or else its mistake.
fn respelled(document: Str) -> Text {
  var out = ""
  {
    var reader = Reader(document)
    while reader.next() is some(event) {
      attributes = reader.attributes.map(attribute => " {attribute.name}={attribute.value}")
      match event {
        :open => out.add("({reader.name}{attributes.join("")}|")
        :text => out.add(reader.text)
        :close => out.add(")")
      }
    }
  } catch e {
    return "{e.line}: {e.message}"
  }

  out
}

test respelled {
  "\u{feff}<?xml version='1.0'?>\n<!DOCTYPE a><a/><!-- - -->\n" => "(a|)"
  "<a><b\n/>x<!-- <c> -->y<?z >?></a >"      => "(a|(b|)xy)"
  `<p:a xmlns:p="u" p:b = '">' c="'&lt;" />` => `(a b="> c='<|)`
  "<a>&amp;lt;&#233;&#xE9;<![CDATA[&amp;<b>]]>&quot;&apos;&gt;</a>" => `(a|&lt;éé&amp;<b>"'>)`
  ""                                         => "1: the document ends too soon"
  "<a>\n<!-- </a>"                           => "2: the document ends too soon"
  "<a>\n</b></a>"                            => "2: </b> doesn't close the open element"
  "</a> "                                    => "1: </a> doesn't close the open element"
  "x<a/>"                                    => "1: this is outside the root element"
  "<a/>\n<a/>"                               => "2: this is outside the root element"
  "<a/><?xml version='1.0'?>"                => "1: another document begins here"
  "<a>\n\u{0}</a>"                           => "2: XML doesn't allow this character"
  "<a>R&D</a>"                               => `1: "&D" isn't a reference to a character`
  "<a>&amp</a>"                              => `1: "&amp" isn't a reference to a character`
  "<a>&#0;</a>"                              => `1: "&#0" isn't a reference to a character`
  "<a>&#xD800;</a>"                          => `1: "&#xD800" isn't a reference to a character`
  "<a><?b& c?></a>"                          => `1: a "?>" is missing`
  "<a>]]></a>"                               => `1: "]]>" closes nothing`
  "<a>< b/></a>"                             => "1: a name is missing"
  "<a b='1' b='2'/>"                         => "1: there are two b attributes"
  "<a b='1'c='2'/>"                          => `1: a ">" is missing`
  "<a b=1/>"                                 => `1: a """ is missing`
  "<a b='<'/>"                               => `1: a "'" is missing`
  "<a><!-- -- --></a>"                       => `1: a "-->" is missing`
  "<!DOCTYPE a [<!ENTITY b 'c'>]><a/>"       => "1: a DOCTYPE can't have declarations"
}

test "any text reads back from an element and an attribute, if it's escaped" (chars: List<Char>) {
  var plain = "", escaped = ""
  for char in chars.filter(char => is_allowed(char)) {
    plain.push_char(char)
    escaped.add(if char is '<' | '>' | '&' | '\'' { "&#{Int(char)};" } else { "{char}" })
  }

  expect respelled("<a b='{escaped}'>{escaped}</a>") == "(a b={plain}|{plain})"
}

test "elements may be nested to any depth" {
  expect respelled("<a>".repeat(10_000) + "</a>".repeat(10_000)).size == 40_000
}
