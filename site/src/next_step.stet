// A line above the ads that says what would move things along.
import icons { Icon }
import ../../src/queue { NextStep }

pub view NextStepBanner(step: NextStep) {
  match step {
    :add_language => <Banner href="/languages" link="Languages">
      "To begin, an artist adds the languages that ads come in."
    </Banner>
    :add_piece(kind) => <Banner href="/pieces" link="Pieces">
      "Ads can't be ordered until an artist has listed some {kind.plural.lower_ascii()}."
    </Banner>
    :make(job) => <Banner href="/next" link="See the ranking">
      <strong>{job.title}</strong>
      if job.finishes > 0 {
        " would finish {job.finishes.with_noun("ad", "ads")}."
      } else {
        " is needed by {job.helps.with_noun("ad", "ads")}. No one video would finish an ad."
      }
    </Banner>
    :nothing => {}
  }
}

view Banner(href: Href, link: Str, children: view()) {
  <div class="banner">
    <Icon name={icons.sparkles}/>
    <p>children()</p>
    <a href={href}>{link}</a>
  </div>
}
