// A proof that a newcomer learns nothing about the studio's work. Whatever is saved, and whatever
// they send, each export gives them the refusal of `as_viewer`, which is never shown the rows.
// Nothing calls this, so add a case here for each new export.
import calls { CallError, Edit, Seen }
import time
import server/backend { Now, Tx, User }
import ../share/kinds { Kind }
import ./ads { Shelf }
import ./assembly { Assembled }
import ./campaign_changes { Edition }
import ./campaigns
import ./languages
import ./order_form
import ./orders { OwnOrders, Terms }
import ./pieces { Details }
import ./queue { Start }
import ./readiness { Video }
import ./recipe { Choice }
import ./roles
import ./state { as_viewer, CampaignName, Location, Name, State }
import ./swaps

pub type Call =
  | board(Shelf, Bool)
  | sheet(Int)
  | list_campaigns(Bool, Bool)
  | campaign_sheet(Text, Text)
  | campaign_ads(Text, Text)
  | leaving_ads(Text)
  | swap_candidates(Text)
  | merging_ads(Text, Text, Text)
  | list_languages
  | menu
  | preview(Choice)
  | list_pieces
  | list_queue
  | next_step
  | mark(List<Int>)
  | take_back(Seen<Assembled>)
  | set_location(Int, Moment, Edit<Location>)
  | move_campaign(Seen<Edition>, time.Date?)
  | rename_campaign(Seen<Edition>, CampaignName)
  | cancel_campaign(Seen<Edition>, Int)
  | swap(Seen<Edition>, Text, Text, Int)
  | add_language(Name)
  | rename_language(Text, Edit<Name>)
  | retire_language(Text, Bool)
  | place(Choice, Terms)
  | change(Int, Text, Edit<Terms>)
  | cancel(Seen<List<OwnOrders>>, Text?)
  | add_piece(Kind, Details, Bool)
  | update_piece(Text, Edit<Details>, Bool)
  | set_made(Video, Bool)
  | undo_tick(Video)
  | retire_piece(Text, Bool)
  | start(Video)
  | hand_back(Seen<Start>)

pub fn send_as_newcomer(user: User, now: Now, edit db: State, edit tx: Tx, call: Call) {
  require roles.with_rank(user.role) is :newcomer
  claim fails CallError(sent) and as_viewer(user) fails refusal and sent == refusal by {
    cases call
  }

  match call {
    :board(shelf, only_mine) => _ = ads.board(user, db, shelf, only_mine)
    :sheet(number) => _ = ads.sheet(user, db, number)
    :list_campaigns(only_mine, with_finished) =>
      _ = campaigns.list(user, db, only_mine, with_finished)
    :campaign_sheet(owner_id, id) => _ = campaigns.sheet(user, db, owner_id, id)
    :campaign_ads(owner_id, id) => _ = campaigns.ads(user, db, owner_id, id)
    :leaving_ads(id) => _ = campaign_changes.leaving_ads(user, db, id)
    :swap_candidates(id) => _ = swaps.candidates(user, db, id)
    :merging_ads(id, old_id, new_id) => _ = swaps.merging_ads(user, db, id, old_id, new_id)
    :list_languages => _ = languages.list(user, db)
    :menu => _ = order_form.menu(user, db)
    :preview(choice) => _ = order_form.preview(user, db, choice)
    :list_pieces => _ = pieces.list(user, db)
    :list_queue => _ = queue.list(user, db)
    :next_step => _ = queue.next_step(user, db)
    :mark(numbers) => assembly.mark(user, now, edit db, numbers)
    :take_back(seen) => assembly.take_back(user, edit db, seen)
    :set_location(number, at, change) =>
      _ = assembly.set_location(user, edit db, number, at, change)
    :move_campaign(seen, due) => campaign_changes.move(user, now, edit db, seen, due)
    :rename_campaign(seen, name) => campaign_changes.rename(user, edit db, seen, name)
    :cancel_campaign(seen, leaving) => campaign_changes.cancel(user, edit db, seen, leaving)
    :swap(seen, old_id, new_id, merging) =>
      _ = swaps.swap(user, edit db, seen, old_id, new_id, merging)
    :add_language(name) => _ = languages.add(user, edit db, edit tx, name)
    :rename_language(id, name) => _ = languages.rename(user, edit db, id, name)
    :retire_language(id, is_retired) => languages.set_retired(user, edit db, id, is_retired)
    :place(choice, terms) => _ = orders.place(user, now, edit db, edit tx, choice, terms)
    :change(number, id, terms) => _ = orders.change(user, now, edit db, edit tx, number, id, terms)
    :cancel(seen, id) => orders.cancel(user, edit db, seen, id)
    :add_piece(kind, details, is_planned) =>
      _ = pieces.add(user, edit db, edit tx, kind, details, is_planned)
    :update_piece(id, change, is_planned) =>
      _ = pieces.update(user, now, edit db, id, change, is_planned)
    :set_made(video, is_made) => pieces.set_made(user, now, edit db, video, is_made)
    :undo_tick(video) => pieces.undo_tick(user, edit db, video)
    :retire_piece(id, is_retired) => pieces.set_retired(user, edit db, id, is_retired)
    :start(video) => queue.start(user, now, edit db, video)
    :hand_back(seen) => queue.hand_back(user, edit db, seen)
  }
}
