import syllables { Language, MarkInText, Marks, ScanMarks }
import ../samples { latin, spanish }

fn marked(text: Str) -> Text { Language(spanish).mark_scan(text).marked }

test "a scan is marked between syllables, before stresses and directly after each joined word" {
  expect marked("Puedo escribir los versos más tristes esta noche.")
    == "ˈPue·do‿ es·cri·ˈbir los ˈver·sos ˈmás ˈtris·tes ˈes·ta ˈno·che."
  expect marked("en tierra, en humo, en polvo, en sombra, en nada.")
    == "en ˈtie·rra‿, en ˈhu·mo‿, en ˈpol·vo‿, en ˈsom·bra‿, en ˈna·da."
  expect marked("Volvió a Europa") == "Vol·ˈvió‿ a‿ Eu·ˈro·pa"
  expect marked("no sé para") == "ˈno ˈsé ˈpa·ra"
  expect Language(latin).mark_scan("vīta aeterna est").marked == "ˈvī·ta ae·ˈter·na ˈest"
}

test "only the words that are joined get a join mark" {
  shown = each(
    "la‿ ˈho·ra",
    "ˈoh‿ ˈal·ma",
    "la ˈhier·ba",
    "la ˈchi·ca",
    "ˈhoy ˈes",
    "ˈtie·rra‿ y ˈsol",
    "ˈtie·rra y‿ ˈa·gua",
    "ˈtie·rra‿ y | ˈa·gua",
    "ˈpo-e-ˈta",
  )

  expect marked(ScanMarks {}.remove(shown)) == shown
}

test "a marked scan drops just the bars inside divided words" {
  expect marked("EL té es pa|ra él") == "EL ˈté‿ ˈes pa·ra‿ ˈél"
  expect marked("|so|la| whis|ky") == "|ˈso·la| whis|ky"
}

test "a marked scan keeps its line breaks as they were written" {
  expect marked("la casa\r\n\r\nalta\n") == "la ˈca·sa\r\n\r\nˈal·ta\n"
  expect marked("de la\rhora\n\r") == "de ˈla\rˈho·ra\n\r"
  expect marked("") == ""
}

test "a marked scan leaves digits and undivided words as they were, and lists those words" {
  expect marked("tengo 3 años") == "ˈten·go 3 ˈa·ños"
  report = Language(spanish).mark_scan("mi whisky añejo\nça, whisky")
  expect report.marked == "mi whisky a·ˈñe·jo\nça, whisky"
  expect report.undivided.map(word => word.written) == ["whisky", "ça", "whisky"]
}

test "a text that has one of the three marks can only be marked with others" {
  language = Language(spanish)
  mark = each('·', 'ˈ', '‿')
  expect language.mark_scan("sol\nla{mark} hora") fails MarkInText(found) and found.mark == mark
  expect language.mark_scan("la\nhora", ScanMarks { join: '\n' }) fails MarkInText { mark: '\n' }

  marks = ScanMarks { join: '_' }
  expect language.mark_scan("la‿ hora", marks).marked == "la_‿ ˈho·ra"
  expect marks.remove("la_‿ ˈho·ra") == "la‿ hora"

  plain = ScanMarks { boundary: '-', stress: '\'', join: '_' }
  expect language.mark_scan("la · hora", plain).marked == "la_ · 'ho-ra"
}

test "the other calls know nothing of joins, weak words or the join mark" {
  language = Language(spanish)
  expect language.mark("de la hora") == "ˈde ˈla ˈho·ra"
  expect language.mark("la‿ hora") == "ˈla‿ ˈho·ra"
  expect language.mark_and_report("la‿ hora").marked == "ˈla‿ ˈho·ra"
  expect Marks {}.remove("ˈla‿ ˈho·ra") == "la‿ hora"
}
