// One ad, with its pieces in the order that they play, and everyone's orders for it.
import ../../src/account
import ../../src/ads { Shot }
import ./ad_orders { AdOrders }
import ./assembly_panel { AssemblyPanel }
import ./layout { Shell }
import ./parts { KindIcon, StageBadge, VideoLocation }
import ../../src/assembly

view AdScreen(number: Int) at "/ads/{number}" in Shell {
  live me = await Server.account.me()
  live sheet = await Server.ads.sheet(number)
  live ad = @sheet.ad

  <title>"Ad #{number}"</title>
  <header>
    <hgroup>
      <h1>"Ad #{number}, in {@ad.language}"</h1>
      <p><StageBadge stage={@ad.stage} parts={[@ad.opening, @ad.scene, @ad.closing]}/></p>
    </hgroup>
    if @me.may_make and @sheet.assembled is none and not @sheet.shots.any(shot => shot.is_missing) {
      <button class="primary" on.click={await Server.assembly.mark([number])}>
        "Mark as assembled"
      </button>
    }
  </header>
  if @sheet.assembled is some(assembled) {
    <AssemblyPanel assembled={assembled} may_make={@me.may_make}/>
  }
  <ol class="filmstrip">
    for shot in @sheet.shots key shot.kind { <Frame shot={shot} language={@ad.language}/> }
  </ol>
  <AdOrders sheet={@sheet} may_order={@me.may_order}/>
}

view Frame(shot: Shot, language: Str) {
  <li class="frame kind-{shot.kind.name}" class.lacking={shot.is_missing}>
    <p class="kind"><KindIcon kind={shot.kind}/>{shot.kind.label}</p>
    <h2>{shot.name}</h2>
    <p class="muted">{shot.note}</p>
    <VideoLocation location={shot.location} label="Videos"/>
    <p class="status" class.success={not shot.is_missing} class.warning={shot.is_missing}>
      match (shot.is_missing, shot.is_wordless) {
        (false, false) => "Made in {language}"
        (false, true) => "Wordless, ready in every language"
        (true, false) => "Not made in {language} yet"
        (true, true) => "Wordless, not made yet"
      }
    </p>
  </li>
}
