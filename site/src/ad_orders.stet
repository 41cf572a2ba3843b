// The orders for one ad. A marketer can add, change and cancel their own.
import avatar { Avatar }
import calls
import editing { Draft }
import widgets/dialog
import widgets/relative_time { RelativeTime }
import widgets/toasts
import ../../src/ads { ListedOrder, Sheet }
import ../../src/orders { OwnOrders, Terms }
import ./due_date { DueDate }
import ./layout { Field, FormFooter }

pub view AdOrders(sheet: Sheet, may_order: Bool) {
  live mine: List<OwnOrders> = [OwnOrders { number: sheet.ad.number, orders: sheet.ad.own_orders }]
  live decision = calls.deciding_on(@mine)

  fn cancel(order: ListedOrder) {
    if await confirm_canceling("Cancel your order{for_campaign(order)}?", what_stays(sheet)) {
      await Server.orders.cancel(@decision.seen, order.campaign_id)
      toasts.show("Canceled 1 order.")
    }
  }

  <section>
    <header>
      <h2>"Orders"</h2>
      if may_order and sheet.ad.own_orders.is_empty() {
        <button on.click={_ = await Server.orders.place(sheet.choice, Terms {})}>
          "Order this ad"
        </button>
      }
    </header>
    if sheet.orders.is_empty() { <p class="empty">"Nobody has an order for this ad now."</p> }
    <ul class="list">
      for order in sheet.orders key (order.user_id, order.campaign_id) {
        <OrderRow order={order} is_met={sheet.assembled is not none}>
          if order.is_mine {
            <OwnButtons number={sheet.ad.number} order={order} on.cancel={await cancel(order)}/>
          }
        </OrderRow>
      }
    </ul>
  </section>
}

view OrderRow(order: ListedOrder, is_met: Bool, children: view()) {
  <li>
    <Avatar name={order.marketer}/>
    <div>
      <strong>{order.marketer}</strong>
      if not order.terms.campaign.is_blank() { ", for {order.terms.campaign}" }
      <small>
        "Ordered " <RelativeTime at={order.at} is_past={true}/>
        if order.terms.due is not none {
          " · Due " <DueDate due={order.terms.due} is_met={is_met}/>
        }
      </small>
    </div>
    children()
  </li>
}

view OwnButtons(number: Int, order: ListedOrder, on.cancel) {
  var is_editing = false

  <button
    class="ghost"
    aria-label="Change my order{for_campaign(order)}"
    on.click={@is_editing = true}
  >
    "Change"
  </button>
  <button aria-label="Cancel my order{for_campaign(order)}" on.click={await on.cancel()}>
    "Cancel my order"
  </button>
  if @is_editing {
    <TermsDialog number={number} order={order} on.close={@is_editing = false}/>
  }
}

fn for_campaign(order: ListedOrder) -> Text {
  if order.terms.campaign.is_empty() { "" } else { " for {order.terms.campaign}" }
}

fn what_stays(sheet: Sheet) -> Text {
  others = if sheet.orders.all(order => order.is_mine) {
    "Nobody else has ordered it."
  } else {
    "Someone else has ordered it too, and their order stays."
  }

  if sheet.ad.own_orders.size > 1 { "Your other campaigns keep this ad. {others}" } else { others }
}

pub fn confirm_canceling(question: Str, detail: Str) -> Bool {
  await dialog.confirm(
    question,
    detail,
    accept: "Yes, cancel",
    decline: "No, keep",
    is_destructive: true,
  )
}

view TermsDialog(number: Int, order: ListedOrder, on.close) {
  var draft = Draft.of(order.terms)

  <dialog.Dialog aria-label="Your order" on.close={on.close()}>
    <form
      edits={edit @draft}
      key={number}
      on.submit={
        await Server.orders.change(number, order.campaign_id, form)
        on.close()
      }
    >
      <h2>"Your order"</h2>
      <Field label="Campaign" value={edit @draft.campaign} autocomplete="off" autofocus/>
      <Field label="Due" type="date" value={edit @draft.due}/>
      <FormFooter dismiss="Close" submit="Save" on.close={on.close()}/>
    </form>
  </dialog.Dialog>
}
