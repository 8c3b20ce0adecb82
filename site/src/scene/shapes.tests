import test_tabs { css }
import ../student { open_sloppy_debrief }

test "every outline and paint that a drawing refers to is defined" with test_tabs {
  tab = open_sloppy_debrief()
  tab.click(css(each("[role=tab]:first-child", "[data-slip=bubble]", "[data-slip=first_reading]")))
  defined = List.filled_by(
    tab.count(css("defs > *")),
    i => tab.attribute(css("defs > :nth-child({i + 1})"), "id") else panic("it has no id"),
  )
  expect tab.count(css("[clip-path^='url(']")) > 0
  for name in ["clip-path", "fill", "stroke", "mask", "filter"] {
    expect tab.count(css("[{name}^='url(']"))
      == defined.sum(id => tab.count(css("[{name}='url(#{id})']")))
  }
}
