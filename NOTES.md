# Notes

## Rules that must always hold

### Who may see and do what
| | Newcomer | Marketer | Artist | Admin |
|-|-|-|-|-|
| See the pieces, ads, orders, campaigns and ranking | | yes | yes | yes |
| Order ads | | yes | | yes |
| Change or cancel an order | | their own | their own | their own |
| Move, rename or cancel a campaign | | their own | their own | their own |
| Swap a piece in a campaign | | their own | | their own |
| Keep the pieces and languages, and tick off what's made | | | yes | yes |
| Mark an ad as assembled, or take that back | | | yes | yes |
| See email addresses, invite people, give roles and disable accounts | | | | yes |
| Set a disabled account's orders aside, or bring them back | | | | yes |

- Anyone can create an account. They're a newcomer, and learn nothing about the studio's work, until an admin gives them a role.
- Nobody can place, change or cancel someone else's order.
- Once an admin is disabled or given another role, each of their invitations that hasn't been accepted is withdrawn for good. An invitation belongs to the admin who sent its latest link, and one from before senders were saved counts as every admin's.

### Every change
- A change is saved whole or not at all, however many ads it's for. One that's refused changes nothing.
- **A decision from an old screen is refused.** Canceling selected ads is refused if a chosen order has since been changed, swapped or canceled, even if it was then swapped back or ordered again, or if you have an order for one of those ads that your screen didn't know of. So a cancel that's reported as done has removed every order that was chosen. Moving, renaming or canceling a campaign, or swapping a piece in it, is refused if the campaign has changed since it was shown.
- **A number that's confirmed is what happens.** Before canceling a campaign or setting orders aside, you're told how many open ads will leave the lists. Before a swap that merges ads, you're told how many will become one with ads that the campaign already has, open or assembled, and that swapping back won't separate them. If the number has changed by then, even from none, it's refused, and you can ask again.

### Ads and orders
- An ad is one opening, one gameplay scene, one closing card and one language, all from the studio's lists. What it's made of never changes, since pieces and languages are never deleted and a piece never changes its kind.
- Identical ads are one ad, however many people order it. It's listed once, counted once and assembled once.
- An ad is wanted for as long as anyone has an order for it that isn't set aside, and is due on the earliest date of those orders.
- **The earlier date is kept.** A campaign has one order for each of its ads. If it's given an ad again, by an order or a swap, that order takes the earlier of the two dates, and any date is earlier than none. So once an order is accepted, none of its ads is due later than the day that it asked for. The one exception is that a swap never changes the campaign's date for an assembled ad.

### Campaigns
- A campaign is all of one person's orders that have one campaign name, including those that were saved before there were campaigns. Their orders without one are "No campaign". Two people's campaigns are always separate, and an ad can be in any number of them.
- Moving, renaming or canceling a campaign, or swapping a piece in it, changes no order of any other campaign.
- A campaign lists exactly the videos that it needs. Once they're all made, none of its ads waits. If any is left out, one still does.
- After a swap, none of the campaign's open ads has the old piece. Its order for each has become one for the ad with the new piece, and the same other pieces and language. Its assembled ads stay in it as they are.
- The new piece is another of the same kind, and isn't retired. It needn't be made.

### Orders that are set aside
- It's all of one account's orders or none, and only a disabled account's. Disabling alone changes no ad.
- They count for nothing, and only People shows that they exist.
- An admin can bring them back, and enabling the account does too. They're then exactly as they were, even if their dates have passed or their pieces are retired.

### The limits
- An ad is open if it's ready or waiting. It counts once for the studio. For a person, each of their orders for it counts, so an ad in two of their campaigns counts twice.
- No order takes a person above 10,000 orders for open ads. No order, swap or bringing back of orders takes the studio above 40,000 open ads. That holds even when several people act at once. A swap never raises its owner's count.
- A limit never refuses a change that doesn't raise its count, or the reopening of an ad, and a person's limit never stops their orders from being brought back. A studio that's over one still starts, and loses nothing.

### Readiness and the ranking
- A wordless piece has one tick, which is on when it's added unless the artist says that it isn't made. Once it's made, it's ready in every language, including one that's added later. Any other piece is ready only in the languages that are ticked.
- An ad can be marked as assembled exactly when all three of its pieces are ready in its language. Otherwise the app names each piece that it lacks.
- Every video that a waiting ad lacks is ranked: a wordless piece once, and any other once for each language that it's needed in. Ads that are assembled, or that nobody wants, count for nothing.
- A video's score is the number of waiting ads that lack it and nothing else, and a higher score always comes first.

## Other rules that a user would notice

### Ordering and canceling
- If an order is over a limit on open ads, the message names the limit and says how many more ads fit. If it's over both, that's the one with less room.
- An order that's half made, or refused, is kept on the marketer's device, for their account, until it's placed or discarded.
- After an order you're told how many of its ads the campaign already had, and how many of their dates were brought forward, if any.
- A due date is optional. A new one is refused once that day has passed in every time zone. An ad is late once its date has passed where the reader is.
- On an ad's screen, each of your orders has its own Change and Cancel. Change can make its date later, or give it to another campaign, unless that already has the ad.
- Canceling selected ads on a campaign's screen removes only that campaign's orders. On the first screen it removes all of yours for those ads, and says so first.
- An ad keeps its number for good. When its last order is canceled or set aside it leaves the lists, unless it's assembled, and a new order brings it back.

### Names
- No two languages, and no two pieces of one kind, can be given the same name, whatever its case, extra spaces or invisible characters. Retired ones count, and a name can't be wholly invisible. Any that an earlier release let in stay until an artist renames them.
- A person's campaigns' names are compared in the same way, so one can't be renamed to another's name, even a finished one's. The first spelling is kept, without the spaces at its ends, until the campaign goes with its last order.
- A campaign's name that's blank, can't be seen or reads "No campaign" counts as none. "No campaign" can be renamed, moved or swapped in like any other.
- A new name, of a piece, a language or a campaign, shows on every ad that has it, and a link to a renamed campaign still works.

### Campaigns and swaps
- Campaigns are listed by the earliest date of their own orders for open ads, with those that have none last. Ties go by name, and then by the owner's. One with every ad assembled is finished, and is hidden until asked for. The order form suggests your own that aren't finished.
- A campaign's screen shows its own dates, and ranks its videos as Make next does, counting only its own ads and dates. Its spreadsheet also says where each assembled video is.
- Moving a campaign gives every order in it the new date or none, even those for assembled ads.
- Any piece of a campaign's open ads can be swapped out, retired or not, but a language can't. A swap is refused if no open ad has the piece. Afterward you're told how many had it, including any that became one with another.
- A swapped order keeps its date, even one that has passed, and the time that it was placed. If the new ad is assembled, it counts as done at once.

### The artists' work
- Videos with the same score are ranked by how many waiting ads need them, then by the earliest due date, and then by their most urgent ad's number.
- Only one artist at a time can say that they're making a video. Any artist can hand it back or tick it off. Undo, in the ranking, gives it back to whoever was making it, and is refused if the tick is someone else's. A video that's unticked in the list of pieces is free for anyone to start on.
- An assembled ad stays assembled, even if a piece is later unticked, until an artist reopens it. Reopening forgets where its video was.
- A canceled ad can still be marked as assembled, in case the work was already done.
- A retired piece or language can't go in new orders, though a swap keeps an ad's other pieces and its language even if they're retired. Ads that already have it go on waiting for it, and it's still ranked.
- A piece that's changed to wordless keeps its languages' ticks, which count again if it's changed back.
- Pieces shows each kind a page at a time, oldest first, with 5 to 25 on a page: the more languages, the fewer. "Find a piece" looks through every page. A piece that you add is brought into view, and a search that would hide it is cleared.
- A place where videos are kept is a link if it starts with http:// or https://, and is otherwise shown as text.

### People and tables
- An admin who disables or demotes another is told the name and address of each person whose invitation that withdrew, until they dismiss it, and can invite them again. Someone who is invited as an admin has no invitations until they accept.
- A table's search finds the rows that show each word typed, or part of one, so "#3" also finds ad #30. It leaves out buttons, and the counts and dates in Campaigns.
