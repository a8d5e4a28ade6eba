// Something that's on the calendar once, on dates that the plan gives outright.
import ./dates { Span }
import ./series { Hours }

pub data Entry {
  name: Text,
  line: Int,  // The line of its heading.
  dates_line: Int,
  title: Text,
  span: Span,
  hours: Hours? = none,  // Without these it lasts all day.
  place: Text = "",
  audiences: List<Text>,
  is_cancelled: Bool = false,
} where hours is none or span.first == span.last
