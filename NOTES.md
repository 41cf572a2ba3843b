# Notes

## Open questions for the owner
- Should upgrading withdraw the waiting invitations if an admin was disabled or demoted before it? For now it withdraws none, since nothing says who sent them and no admin would be told. Such a link works until its week is up, or until an admin withdraws it or disables or demotes another admin.

## Rules that must always hold

### Who may see and do what
| | Newcomer | Marketer | Artist | Admin |
|-|-|-|-|-|
| See the pieces, ads, orders, campaigns and ranking | | yes | yes | yes |
| Order ads | | yes | | yes |
| Change or cancel an order | | their own | their own | their own |
| Move, rename or cancel a campaign | | their own | their own | their own |
| Swap a piece in a campaign | | their own | | their own |
| Keep the pieces and languages, and tick off what's made | | | yes | yes |
| Mark an ad as assembled, or take that back | | | yes | yes |
| See email addresses, invite people, give roles and disable accounts | | | | yes |
| Set a disabled account's orders aside, or bring them back | | | | yes |

Anyone can create an account. They're a newcomer, and learn nothing about the studio's work, until an admin gives them a role.

### Invitations
- Once an admin is disabled or given another role, none of their invitations works. Each that hasn't been accepted is withdrawn, and enabling or promoting them brings none back. People who have accepted stay.
- An invitation belongs to the admin who sent its latest link. One from before senders were saved counts as every admin's.

### Ads and orders
- An ad is one opening, one gameplay scene, one closing card and one language, all from the studio's lists. What an ad is made of never changes.
- Identical ads are one ad, however many people order it. It's listed once, counted once and assembled once.
- Nobody can place, change or cancel someone else's order.
- A cancel that's reported as done has removed every order that was chosen. It's refused, and changes nothing, if any of them has since been swapped or canceled, even if it was then swapped back or ordered again.
- An ad stays wanted for as long as anyone has an order for it that isn't set aside.
- Once an order is accepted, none of its ads is due later than the day that it asked for.

### Campaigns
- A campaign is all of one person's orders that have one campaign name. Names are compared as pieces' names are, and the first spelling is kept. Their orders without one are "No campaign". Two people's campaigns are always separate.
- An ad can be in several of a person's campaigns, with one order and one date in each.
- Moving, renaming or canceling a campaign changes all of its orders or none, and no order of any other campaign.
- Each of those is refused, and changes nothing, if the campaign's orders have changed since the owner's screen showed it.
- A campaign lists exactly the videos that it needs. Once they're all made, none of its ads waits. If any is left out, one still does.
- Orders that were saved before there were campaigns fall into them by their names, and keep their dates.

### Swapping a piece
- After a swap, none of the campaign's open ads has the old piece.
- A swap happens whole or not at all. It's refused if the campaign's orders have changed since the owner's screen showed it.
- It merges just as many ads as its owner confirmed. She's first told how many will become one with ads that the campaign already has, open or assembled, and that swapping back won't separate them. If that number has changed by then, even from none, it's refused, and she can ask again. A swap that merges none asks nothing.
- It changes no ad. The campaign's order for each open ad that has the old piece becomes an order for the ad that has the new one, with the same other pieces and language. Other campaigns, the owner's too, keep the old ad.
- The campaign's assembled ads stay in it as they are, dates included.
- The new piece is another of the same kind, and isn't retired. It needn't be made.

### Orders that are set aside
- Only an admin can set orders aside or bring them back, and neither removes or changes any order.
- It's all of one account's orders or none, and only a disabled account's can be set aside. Disabling alone changes no ad.
- They count for nothing, and only People shows that they exist: not the tabs, counts, due dates, marketers, campaigns, spreadsheet, order form, ranking or limits.
- Enabling the account brings them back. Either way of bringing them back is refused, and changes nothing, if it would raise the studio's open ads above the limit.

### The limits
- An ad is open if it's ready or waiting. It counts once for the studio. For a person, each of their orders for it counts, so an ad in two of their campaigns counts twice.
- No order takes a person above 10,000 orders for open ads, or the studio above 40,000 open ads, even when several people order at once.
- A swap raises the studio's count if other campaigns keep the old ads, and is refused if that takes it above the limit. It never raises its owner's count.
- A limit never refuses an order or a swap that doesn't raise its count, and never refuses to reopen an ad. A studio that's over one still starts, and loses nothing.

### Readiness
- A wordless piece is ready when it's added, unless the artist says that it isn't made. It then has one tick for all languages.
- A wordless piece that's made is ready in every language, including one that's added later.
- Any other piece is ready only in the languages that are ticked.
- An ad can be assembled exactly when all three of its pieces are ready in its language. Otherwise the app names each piece that it lacks.
- Nobody can mark an ad as assembled while it lacks a piece.

### The ranking
- Every missing piece that a waiting ad needs is ranked, once for each language that it's needed in. A wordless one is ranked once for all languages.
- A piece's score is the number of waiting ads that lack it and nothing else, and a higher score always comes first. An ad that lacks two pieces adds to neither's score.
- Ads that are assembled, or that nobody wants any more, count for nothing.

### The lists
- Pieces and languages are never deleted, and a piece never changes its kind, so no ad loses a part.
- Renaming or redoing a piece leaves its ads assembled. A new name, of a piece or a language, shows on every ad that has it.

## Other rules that a user would notice
- One order can be for up to 500 ads. If any of them can't be ordered, none is.
- An order that's over a limit on open ads is refused whole, and its draft is kept. The message names the limit, and says how many more ads fit. If it's over both, that's the one with less room.
- An order that's half made is kept on the marketer's device, for their account, until it's placed or discarded.
- If you order an ad again for the same campaign, your order keeps the earlier of the two dates, and any date is earlier than none. You're told how many ads you had already ordered, and how many of your dates were brought forward, if any. A date is made later on the ad's screen, or by moving the campaign.
- On an ad's screen, each of your orders has its own Change and Cancel. Changing one to a campaign that already has the ad is refused.
- Canceling selected ads on a campaign's screen removes only that campaign's orders. On the first screen it removes all of yours for those ads, and says so first. Either is refused if you have an order for one of them that your screen didn't know of.
- A campaign's name loses the spaces at its ends. One that can't be seen, or that reads "No campaign", counts as none. A campaign goes with its last order, and its name is then free to be spelled anew.
- Campaigns are listed by the earliest date of their own orders for open ads, with those that have none last. Ties go by name, and then by the owner's. One with every ad assembled is finished, and is hidden until asked for. The order form suggests your own that aren't finished.
- A campaign's screen shows its own dates, and ranks its videos as Make next does, counting only its own ads and dates. Its spreadsheet also says where each assembled video is.
- Moving a campaign gives every order in it the new date or none, even those for assembled ads. A day that has passed is refused.
- Renaming a campaign is refused if another of yours has the name, even a finished one. "No campaign" can be renamed like any other, and a blank name makes a campaign "No campaign". A link to a campaign still works after it's renamed.
- Before you cancel a campaign, you're told how many open ads will leave the lists, and confirm it. If that number has changed by then, it's refused, and you can ask again. Its assembled ads stay assembled.
- Any piece of a campaign's open ads can be swapped out, retired or not, but a language can't. A swap is refused if no open ad has the piece. It can be for more than 500 ads, and works in "No campaign".
- A swapped order keeps its date, even one that has passed, and the time that it was placed. If the campaign has the new ad already, the two become one order with the earlier date, unless that ad is assembled. If the new ad is assembled, it counts as done at once.
- After a swap you're told how many open ads had the old piece, including any that became one with another.
- A due date is optional. A new one is refused once that day has passed in every time zone. An ad is due on the earliest date of its orders, and is late once that has passed where the reader is.
- Videos with the same score are ranked by how many waiting ads need them, then by the earliest due date, and then by their most urgent ad's number.
- An ad keeps its number for good. When its last order is canceled or set aside it leaves the lists, unless it's assembled, and a new order brings it back.
- An admin who disables or demotes another is told the name and address of each person whose invitation that withdrew, until they dismiss it, and can invite them again. Someone who is invited as an admin has no invitations until they accept.
- Before an admin sets orders aside, they're told how many open ads will leave the lists, and confirm it. If that number has changed by then, it's refused, and they can ask again.
- Orders that are brought back are exactly as they were, even if their dates have passed, their pieces are retired or their owner is over 10,000.
- An assembled ad stays assembled, even if a piece is later unticked, until an artist reopens it. Reopening forgets where its video was.
- A canceled ad can still be marked as assembled, in case the work was already done.
- If several ads are marked as assembled at once and one is refused, none is marked.
- A retired piece or language can't go in new orders, though a swap keeps an ad's other pieces and its language even if they're retired. Ads that already have it go on waiting for it, and it's still ranked.
- No two languages, and no two pieces of one kind, can be given the same name, whatever its case, extra spaces or invisible characters. Retired ones count, and a name can't be wholly invisible. Any that an earlier release let in stay until an artist renames them.
- Pieces shows each kind a page at a time, oldest first, with 5 to 25 on a page: the more languages, the fewer. "Find a piece" looks through every page. A piece that you add is brought into view, and a search that would hide it is cleared.
- A piece that's changed to wordless keeps its languages' ticks, which count again if it's changed back.
- Only one artist at a time can say that they're making a video. Any artist can hand it back or tick it off. Undo, in the ranking, gives it back to whoever was making it, and is refused if the tick is someone else's. A video that's unticked in the list of pieces is free for anyone to start on.
- A table's search finds the rows that show each word typed, or part of one, so "#3" also finds ad #30. It leaves out buttons, and the counts and dates in Campaigns.
- A place where videos are kept is a link if it starts with http:// or https://, and is otherwise shown as text.
