// The missing videos, with the one that would finish the most ads first.
import calls
import icons { Icon }
import extra/data_table { FilterOption, Query }
import widgets/dialog
import widgets/toasts
import ../../share/kinds { Kind }
import ../../src/account
import ../../src/campaigns { Summary }
import ../../src/pieces
import ../../src/queue { Job, Start }
import ./due_date { DueDate, lateness }
import ./layout { Shell }
import ./parts { KindIcon }
import ./worded_table { worded_table, WordedTable }

view QueueScreen() at "/next" in Shell {
  live me = await Server.account.me()
  live backlog = await Server.queue.list()

  <title>"Make next"</title>
  <header>
    <hgroup>
      <h1>"Make next"</h1>
      <p>
        if @backlog.jobs.is_empty() {
          "Missing pieces are ranked here by how many ads each would finish."
        } else {
          ads = @backlog.waiting_ads.with_noun("ad is", "ads are")
          "{ads} waiting for {@backlog.jobs.size.with_noun("video", "videos")}. The one at the top would finish the most."
        }
      </p>
    </hgroup>
  </header>
  if @backlog.jobs.is_empty() {
    <p class="empty"><Icon name={icons.party_popper}/>"No ad is waiting for a piece."</p>
  } else {
    <JobTable jobs={@backlog.jobs} may_make={@me.may_make}/>
  }
}

// With a `campaign`, each video leads to that campaign's ads.
pub view JobTable(jobs: List<Job>, may_make: Bool, campaign: Summary? = none) {
  live kinds = Kind.all.map(kind => FilterOption { value: kind.name, label: kind.label })
  live columns = [
    data_table.column("piece", "Piece", cell_class: "wrap", also_shows: ["place", "words"]),
    data_table.column("kind", "Kind", options: @kinds, hidden: true),
    data_table.column("language", "Language", filter: true),
    data_table.column("finishes", "Would finish"),
    data_table.column("helps", "Also needed by"),
    data_table.column("due", "First due"),
    data_table.column("start.artist", "Who's on it"),
    data_table.actions_column("Actions", 100),
  ]

  live table = worded_table(jobs, job => "{job.video}", words_of, @columns)
  live best = jobs.first()?.finishes else 0

  <WordedTable table={@table} label="Missing videos">
    view cell(job, field) {
      match field {
        "piece" => <PieceCell job={job} campaign={campaign}/>
        "kind" => "{job.kind.label}"
        "language" => "{language_text(job)}"
        "finishes" => <Score job={job} best={@best}/>
        "helps" => <span class="muted">{helps_text(job)}</span>
        "due" => <DueDate due={job.due}/>
        "start.artist" => <StartCell job={job} may_make={may_make}/>
        else => if may_make { <MadeButton job={job}/> }
      }
    }
  </WordedTable>
}

fn language_text(job: Job) -> Text { job.language else "Wordless, for all" }
fn score_text(job: Job) -> Text { job.finishes.with_noun("ad", "ads") }

fn helps_text(job: Job) -> Text {
  if job.helps > 0 { "{job.helps} more" } else { "" }
}

fn maker_text(job: Job) -> Text {
  start = job.start else return ""
  if start.is_mine { "You" } else { start.artist }
}

fn words_of(job: Job) -> Text {
  counts = "{score_text(job)} {helps_text(job)}"
  "{job.kind.label} {language_text(job)} {counts} {lateness(job.due)} {maker_text(job)}"
}

view PieceCell(job: Job, campaign: Summary?) {
  <div class="job">
    <span class="place" class.top={job.place == 1}>{job.place}</span>
    <KindIcon kind={job.kind}/>
    <div class="two-lines">
      <a href={ads_waiting_for(job, campaign)} aria-label="Ads waiting for {job.title}">
        {job.piece}
      </a>
      <small>{job.kind.label}</small>
    </div>
  </div>
}

// A waiting ad that has this piece, in this language, is one that lacks it.
fn ads_waiting_for(job: Job, campaign: Summary?) -> Href {
  var query = Query {}.with_filter("{job.kind.name}.name", job.piece, true)
  if job.language is some(language) { query = query.with_filter("language", language, true) }
  it = campaign else return "/?shelf=waiting&filter={query.filter}"
  "/campaigns/{it.owner_id}/{it.id}?filter={query.with_filter("stage", "waiting", true).filter}"
}

view Score(job: Job, best: Int) {
  <div class="score">
    <progress value={job.finishes} max={max(best, 1)} aria-hidden="true"></progress>
    <strong class.muted={job.finishes == 0}>{score_text(job)}</strong>
  </div>
}

view StartCell(job: Job, may_make: Bool) {
  if job.start is some(start) {
    <span class="badge" class.primary={start.is_mine}>{maker_text(job)}</span>
    if may_make { <HandBackButton start={start} title={job.title}/> }
  } else if may_make {
    <button
      class="link"
      aria-label="Start on {job.title}"
      on.click={await Server.queue.start(job.video)}
    >
      "I'll make it"
    </button>
  }
}

view HandBackButton(start: Start, title: Str) {
  live decision = calls.deciding_on(start)

  <button
    class="ghost icon small"
    aria-label="Hand back {title}"
    data-tip="Hand it back"
    on.click={
      if start.is_mine
          or await dialog.confirm("Take {title} off {start.artist}?", accept: "Yes, hand it back") {
        await Server.queue.hand_back(@decision.seen)
      }
    }
  >
    <Icon name={icons.x}/>
  </button>
}

view MadeButton(job: Job) {
  <button class="small" aria-label="Tick off {job.title}" on.click={tick_off(job)}>
    <Icon name={icons.check}/>
    "Made"
  </button>
}

// This is outside the views, since the job's row goes as soon as it's ticked.
action tick_off(job: Job) {
  overlap if running

  await Server.pieces.set_made(job.video, true)
  if await toasts.show_with_button("{job.title} is ticked off.", "Undo", kind: :success) {
    await Server.pieces.undo_tick(job.video)
  }
}
