// What the latest answer in the interview led to.
import ../bench
import ../rules/crate { Crate }

// The news is shown only while the crate is as that answer left it.
data News { text: Text, is_rise: Bool, crate: Crate }

var news: News? = none

pub fn clear() { @news = none }

pub fn tell(text: Str, minimum_before: Size) {
  minimum = bench.findings.minimum()
  is_rise = minimum > max(minimum_before, 1)
  ending = if is_rise { " The minimum rises to {minimum}." } else { "" }
  @news = News { text: text + ending, is_rise, crate: bench.crate }
}

pub view Outcome() {
  <div id="outcome" role="status">
    if @news is some(news) and news.crate == bench.crate {
      <p class="alert" class.warning={news.is_rise}>{news.text}</p>
    }
  </div>
}
