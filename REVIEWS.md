# Reviews

## 2027-01-09, at 7c221b7 (after "Swap a piece")
I read the server, its claims and the page, and tried the built server, scenes and Chromium. These all came out right:
- Swaps of 10,000 shared ads, killed partway, sent six at once, and sent by another marketer. The swap form at phone width, with a long name.
- Impossible, half-typed and far-off dates. Odd characters in names, through the ranking's links. Ad numbers and counts at their extremes.
- The screens with 40,000 open ads, and canceling 12,000 selected ads at once. Random clicks, starting from a campaign's screen.
- A visitor, inviting a member again, joining while invited, withdrawing a disabled invitation, and restarting with a member's address as ADMIN_EMAIL.

I didn't try damaged data files or a restore from backup.

### Bugs, worst first
**1. After a swap, an old screen says that orders were canceled, and none was.**
- Input: Mia has 4 open ads in Spring, all with Logo. On Spring's screen she selects all 4 and presses "Cancel 4 of mine". That tab's connection drops. In another window she swaps Logo for Badge. In the first she presses "Yes, cancel", and its connection comes back. With a good connection it only happens if she confirms before the tab has heard of the swap.
- Right: it's refused, since the orders have changed since her screen showed them, as it is if she has changed their date or campaign. README.md said that an order is refused if it's "canceled from an old screen", and NOTES.md has a swapped order live on, with its date.
- Seen, in Chromium: "Canceled 4 orders.", and she's taken to Campaigns. Spring still has 4 waiting ads, so artists are still sent to make their videos. Without the page: read `campaigns/ads`, swap, and send those ads' `own_orders` to `orders/cancel`. It answers 200 and removes nothing.

**2. Some names are wrongly taken as the same, or as different.** These are small, and need unusual text.
- Mia orders one ad for "Cup " with England's flag emoji, and another for "Cup " with Scotland's. They look different, so they should be two campaigns. Both ads went into England's, with no warning, so moving or canceling that would take Scotland's too.
- An artist adds the openings "Işık" and "IŞIK", which is the same Turkish word in capitals. NOTES.md refuses a second name "whatever its case". Both were accepted, and as campaign names they made two campaigns. So were "é" and "e", U+200D, U+0301, which differ only by an invisible character.
- An artist adds an opening whose name is just U+2800, the blank Braille cell. NOTES.md says that a name can't be wholly invisible. It was accepted.

### For the owner to decide
README.md or NOTES.md names each of these gaps. I tried them, and they could hurt someone.
- **A swap can merge ads for good, and doesn't say so.** A campaign has an ad with Hook, due May 1, and the same with Chase, due March 10. Swapping Hook for Chase says "1 ad was swapped", and leaves one ad. Swapping back leaves just the Hook ad, due March 10. A campaign that has every combination of two openings would lose half its ads to one wrong choice. Should the form warn of that?
- **A swap onto an assembled ad drops the earlier date.** A campaign has an assembled ad with Badge, due May 1, and the same with Logo, open and due March 10. After Logo is swapped for Badge and an artist reopens that ad, it's due on May 1.
- **Very long lists fail.** With the longest names, the Assembled tab and a campaign's ads fail at 140,000 ads (120,000 worked), and the first screen fails when 35 people each have 10,000 open ads (30 worked). With short names, 400,000 assembled ads took 10 s.
- **Swaps leave ads behind, which slow the first screen for good.** After 200 swaps of a 10,000-ad campaign, each of its two queries took 1.5 s, up from under 0.2 s after 10. No limit covers that.
- **Look-alike letters make a second piece.** "Hook" with Cyrillic o's, and in full-width letters, were both accepted beside "Hook". What looks like one ad could then be made twice.

## 2027-01-09, at d6af4da (a second look)
The code hasn't changed since the review above, so its bugs stand. I looked where it didn't, on the built server and in Chromium. These all came out right:
- Each of the store's files cut short, changed by a bit, emptied and removed. The server kept every order or refused to start. A data folder behind a link, one that's missing, and a second server on it.
- Upgrading about 30,000 ads that the release before campaigns saved, with look-alike labels and a leaver's orders set aside, and killing the server as it started on them.
- Two admins demoting each other at once. Old sessions and reset links after disabling, and after a new password. Invitations while the mail relay is down, refuses one address or hangs on another, and through a restart.
- Two artists editing one piece, editing an order as its campaign is renamed, and typing a date for Move as an ad is assembled.
- Double clicks, quick ticks on a slow connection, and Back with a confirmation open. An order's draft in two tabs, and on a browser that two people share. Sorting, the spreadsheet, and being late in the furthest time zones.

A restore from backup is still untried, since `stet deploy docker`, which adds out/backup, doesn't run on this machine.

### Bugs, worst first
None of these loses data.

**1. With a long list of pieces, each tick freezes the Pieces screen.**
- Input: a studio with 30 languages and 1,000 pieces that have words, nearly all ticked in 20 languages. An artist opens Pieces, and ticks one new piece in all 30.
- Right: each tick shows at once, and the job takes seconds. It took 4 s in the same studio once "Find a piece" had hidden the others. Ticking is the artists' main job, and README.md names no limit on pieces.
- Seen, in headless Chromium: it took 138 s, as the tab froze for over 4 s at each tick. With 300 pieces it took 40 s, and with 100 it took 16 s. With 1,000, another artist's tick also kept the tab busy for 2.4 s. Every tick was saved.

**2. Canceling selected ads fails if they're in many of your campaigns.**
- Input: Mia orders the same 500 ads, with a date, for each of the campaigns "Week 1" to "Week 60". They're assembled, so she's far from any limit. On Week 60's screen she selects all 500, and presses "Cancel 500 of mine" and "Yes, cancel".
- Right: Week 60's 500 orders are canceled. README.md says that it's "accepted if your screen is up to date", and names no limit on it.
- Seen, in Chromium: "the request is too large", and nothing is canceled. It worked with 52 campaigns, and "Cancel campaign" still works.

**3. Search doesn't find some of what the tables show.** This is small.
- Input: search Ads for "#3", or for "Lacks". Search Make next for "wordless".
- Right: the rows that show "#3", "Lacks 1" and "Wordless, for all". The app writes an ad's number with a # everywhere, so people will paste it that way.
- Seen: no rows, each time. Searching for "3" finds that ad, but also every ad that's due in 2030.

### For the owner to decide
- **A disabled admin's invitations still work.** Bea, an admin, invites a second address of hers as an admin, and is then disabled. Her link still sets a password, and she signs in as an admin. People lists the invitation, but not who sent it. Should disabling an admin withdraw theirs?
- **A kept draft loses a retired piece without saying so.** Mia ticks Logo and Badge, and leaves the form. Badge is retired. When she's back, it says "You typed this earlier" and orders just the Logo ad. Only the count and the preview show that, though NOTES.md has "If any of them can't be ordered, none is".
- **Reopening an ad forgets where its video is,** as NOTES.md says, but the confirmation doesn't warn of that. After a slip, marking it again doesn't bring the link back.
- **Make next's Language filter hides the wordless videos,** and has no choice for them. An artist who picks German doesn't see a wordless scene that's missing in German too.
- **An invitation whose mail is refused looks like any other.** With an address that the relay rejects, the admin is told nothing, and People says "Invited".
