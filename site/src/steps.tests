// Steps and questions that several page tests share.
import test_tabs { BrowserTab }

// What the start, peak and end of a curve say that they are.
pub fn curve_of(tab: BrowserTab, label: Str) -> Text {
  ["start", "peak", "end"]
    .map(grip => tab.attribute("{label}: {grip}", "aria-valuetext") else "")
    .join(", ")
}
