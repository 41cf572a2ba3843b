# Splice

A web app for a game studio that cuts its ads from shared pieces. Marketers order every combination of the openings, gameplay scenes, closing cards and languages that they tick. Artists keep the list of pieces and tick off each video as it's made. Everyone sees which ads can be assembled now, what the others lack, and which missing video would finish the most ads. Orders belong to campaigns, which everyone can follow, and which their owners can move, rename or cancel as a whole, or swap a piece in. The videos themselves are kept elsewhere.

    ADMIN_EMAIL=you@example.com ADMIN_PASSWORD=a-long-password stet run --watch

Open http://127.0.0.1:8081 and sign in as that admin, who can do both jobs. Add some languages and pieces, and order an ad. Under People, invite marketers and artists, or give a role to those who have created an account. `stet run` prints the mail that it would send, and needs Node 22.15 or later. Admins can demote or disable each other, which withdraws the invitations that the other had sent. When someone leaves, an admin can disable them and then set their orders aside, so that those stop counting until they're brought back.

Renaming or redoing a piece leaves its ads assembled. So add a new version as a new piece, and retire the old one. A marketer can then use "Swap a piece", on their campaign's screen, to give all of its open ads the new one.

[NOTES.md](NOTES.md) has the rules.

## What's proved, and what's only tested
`stet prove --thorough` checks the proofs, and `stet test --thorough --scripts` runs the tests. The proofs are all about the server. That the page shows its answers, and sends what was chosen, is only tested.

A *video* is one piece in one language, or a wordless piece's only one. An ad is *open* if someone has an order for it and it isn't assembled. A screen is *out of date* if what it would change has changed since it was shown.

**Proved of every change,** including any kind that's added later (src/rules.stet):
- Nobody can place, change or cancel someone else's order, or rename their campaign.
- Only marketers and admins place orders. Someone who has lost that role may still move an order between their own campaigns.
- Only an admin sets orders aside or brings them back, and neither changes any order. Only a disabled account's can be set aside.
- Only artists and admins change the pieces, the languages, the ticks and what's assembled.
- An ad has one piece of each kind and a language, and those never change. A swap moves orders to other ads.
- An ad is only marked as assembled while all three pieces are ready in its language, and can't be marked again unless it's reopened.
- Nothing takes a person above 10,000 orders for open ads, or the studio above 40,000 open ads, or adds to a count that's over already. There are two exceptions: reopening an ad may pass either limit, and bringing orders back may pass the person's.
- Identical ads are one ad.
- No two languages, and no two pieces of one kind, get the same name (src/validity.stet). Which spellings count as the same is only tested, and it's sometimes wrong ([REVIEWS.md](REVIEWS.md)).

**Proved of what the server answers.** Orders that are set aside count for nothing in any of these.
- An ad lacks exactly those of its pieces that aren't ready in its language. A wordless piece is ready in every language once its one video is ticked, and any other just in the languages ticked.
- An open ad is ready if it lacks nothing, and is otherwise waiting. It's due on the earliest date of its orders.
- Each tab lists just the ads that belong on it, once each, with the right count, pieces and language. That's also so with "Only mine" (src/ads_claims.stet).
- An ad's own screen is told of the same missing pieces, and which of your campaigns have the ad. What it's given to order is that ad and no other.
- Make next lists each video that a waiting ad lacks, once, and no other. Its score is the number of waiting ads that lack only it. A shared ad counts once (src/queue_claims.stet).
- A higher score comes first. Ties go by how many ads need the video, then by the earliest due date, and then by the most urgent ad's number. Each video's counts, date and title are right.
- The line above the ads names a missing video with the highest score. It only asks for languages, or a kind of piece, if there are none.
- Campaigns lists each campaign once, unless "Only mine" or being finished hides it. Each has the right numbers of assembled, ready and waiting ads, and the earliest date of its own orders for open ads (src/campaigns_claims.stet).
- A campaign's screen has just its ads, with its own dates and where their videos are. It lists the videos that Make next would, in the same order, if only its ads and dates counted. Once they're all made none of its ads waits, and if any is left out one still does.
- The swap form is told truly whether a piece is in one of the campaign's open ads. Which pieces it then offers is only tested.
- Everyone with a role is given the ads, the campaigns and Make next. A newcomer gets the same refusal to each of today's 34 requests about the studio's work, whatever is saved (src/secrecy.stet). How long the refusal takes isn't covered.

**Proved of ordering and campaigns:**
- Ordering puts each combination that was ticked, and no other, in the marketer's campaign of that name, which is started if need be. An ad that's there already keeps the earlier date, so none is due later than they asked. Other orders, campaigns' names and assembled ads stay as they were, and nothing that's retired is ordered.
- An order for up to 500 ads is accepted if its pieces and languages are on offer, its day hasn't passed and it's within both limits.
- Canceling selected ads removes just your orders for them, in one campaign or in all. It's accepted just if each order that you chose is still saved as it was shown, and you have no other for those ads that your screen didn't know of. That an order which is swapped back, or placed again, is told apart from the one that you chose is only tested.
- Editing an order changes just that one, and never puts it in a campaign that has the ad already.
- Moving a campaign gives all of its orders the new date, canceling it removes them all, and renaming it changes only its name. None of these changes an ad or any other campaign.
- Only a campaign's owner can move, rename or cancel it, and not from a screen that the server sees is out of date. Beyond that, a move is refused just if the day has passed, a renaming just if another of theirs has the name, and a canceling just if they confirmed the wrong number of open ads as leaving.
- After a swap, none of the campaign's open ads has the old piece. In place of each, it has the ad with the new piece and the same other pieces and language. That's due no later, unless it's already assembled (src/swaps_claims.stet).
- A swap changes nothing else, except that if the campaign already had the new ad open, it takes the earlier of the two dates. The marketer is told how many open ads had the old piece.
- A swap is accepted just if all of these hold:
  - It's by the campaign's owner, who is a marketer or an admin, and the server doesn't see that their screen is out of date.
  - One of the campaign's open ads has the old piece.
  - The new piece is another of that kind, and isn't retired.
  - The campaign loses just as many ads, by their becoming one with others, as the owner confirmed. That's checked on every call.
  - It doesn't raise the studio's open ads above 40,000.
- Setting orders aside takes just as many open ads off the lists as the admin confirmed. Disabling an account changes no ad or order, and enabling it brings its orders back. "Bring their orders back" is refused just if it would raise the studio's open ads above 40,000. None of these touches another account's orders.

**Proved of the artists' work:**
- An artist can mark as assembled any ads that lack nothing and aren't marked yet, and just those are marked.
- Reopening an ad, or saying where its video is, changes no other ad. It's refused if the ad has been assembled again since the screen showed it.
- Any artist can tick or untick any video that a piece needs, and no other tick changes. A piece that's changed to wordless, or back, keeps its languages' ticks.
- Undo only takes back an artist's own tick. After a tick and its Undo, whoever had started on the video still has it.
- Nobody can start on a video while another artist has it. Starting on one, or handing it back, takes no other from its artist.
- Starting, handing back and retiring change nothing about which ads are wanted or what they lack. Nor does adding or renaming a language.
- Editing a piece or renaming a language saves what was typed, and doesn't bring back one that's retired. Ticking, undoing, starting and handing back leave a piece's details as they were.

**Where the proofs stop:**
- They take Stet's word for what's saved and for who is signed in, and say nothing about a request that panics or runs out of memory.
- Noticing that a screen is out of date is only tested.
- They show that a change keeps the rules, and not that data from another release already does. The rule about names assumes that no two are alike to begin with, and a person's limit assumes that every order's ad exists.
- Names go by their letters, so a Cyrillic "о" isn't a Latin "o". How a campaign's name is trimmed is only tested.

**Checked as the server runs:**
- The rules for every change are checked again before it's saved. The limits on open ads are instead checked by ordering, swapping and bringing orders back.
- When a release first starts on another's data, it checks the whole of it against the rules about an ad's parts, identical ads and names. In these checks, two names are the same only if they differ in case or in the spaces at either end.
- Four rules are checked at each change, and aren't proved. A campaign is kept just while it has an order, nobody has two with one name, only an admin can set someone else's name, and an invitation that has a sender lasts only while they're an admin.

**Only tested:**
- That a change, such as a swap, is saved whole and once, through lost replies, crashes and several people acting at once, and that a refused one saves nothing.
- That no request panics, that the other valid requests are accepted, and that an order is refused if it's for over 500 ads or is due on a day that has passed.
- The numbers that a marketer is told: how many more ads fit, how many they had already ordered, how many dates were brought forward and, at first, how many ads will leave with a campaign or be merged by a swap.
- The order that campaigns are listed in, and each row's name, owner, number of videos and mark as finished.
- That orders from before there were campaigns fall into them. test/old_campaigns.py starts on data that such a release saved.
- The number that an admin is first told will leave the lists, whose orders People shows as set aside, and that orders which are set aside leave an ad's list of marketers and campaigns.
- That a table's search finds whatever its cells show, apart from the counts and dates in Campaigns, and that no screen but the order form draws more as the pieces, ads and campaigns grow.
- The order form's preview and suggestions, the orders listed on an ad's screen, the lists of pieces and languages, and the people, campaigns and places that are shown beside an ad or a video.
- That a link works just if its sender has been an admin ever since, which src/invitations.tests tries on drawn histories, and what the admin is told was withdrawn. test/old_invitations.py starts on data from before senders were saved.
- Accounts, roles and mail. That a visitor learns nothing, and that only admins see email addresses, is tested by comparing every reply in two studios that differ in a secret (src/access.tests). That also covers newcomers, for any export that's added later.
- The built server as a whole. In test/large_studio.py, four people order 10,000 ads and then change things at once, campaigns are moved, renamed and canceled and have pieces swapped, one's orders are set aside and brought back, and its answers are compared with a slow model. In test/full_studio.py, people order up to each limit, alone and at once, pieces are swapped at the limits and over them, and the screens answer with 40,000 waiting ads and the longest names. In test/long_history.py, every query still answers beside 400,000 ads that are canceled or assembled, and a campaign of 50,000 is moved and renamed, has a piece swapped in its one open ad, and is canceled.

**How large it can get:**
- The page fetches all the ads on a tab at once, which took under a second for 40,000. The limits on open ads don't cover the Assembled tab, a campaign's assembled ads or reopening. With the longest names, a list of 140,000 is too much for a request.
- A shared ad lists each marketer and campaign, so the first screen fails if about 35 people each have 10,000 open ads, with the longest names.
- Campaigns took 0.8 s for 40,000 campaigns. A campaign of 400,000 orders took about 2 s to move or cancel, and 4.5 s to list its ads. A swap of 10,000 ads in a full studio took 0.25 s. One change may write 64 MiB, so a campaign that's far larger would be refused.
- Canceling selected ads sends all of your orders for them, in every campaign, and is too large for a request at about 35,000, or about 25,000 ads that have one each. "Cancel campaign" has no such limit.
- An order counts the open ads by reading every order that hasn't been canceled, which took 0.04 s for 40,000 and 0.24 s for 400,000. Other changes wait meanwhile.
- Beside 1,000 pieces, ticking one in 30 languages took about 4 s in Chromium, and 3 s with the others hidden. slow/ticking_speed.py, which the gate doesn't run, fails if that's over twice as long.
- A request may use 512 MiB, and a full studio's ranking can need over half of that.

## Finding your way
- src/ is the server. Begin with state.stet for the data, rules.stet for how it may change, and access.stet for who may see it. A file whose name ends in _claims says what a module's claims mean. The tests are beside the code, and most start from the small studio in studio.tests.
- site/ is the page, which starts in site/src/app.stet. share/ has what both sides use.
- After changing a saved type, run `stet accept`, and commit saved/.

The page uses Stet's look, data table, pagination, tabs, dialogs, menus, combobox, toasts, tooltips and icons. Three of its parts might have fitted, and were left. The order form has columns of checkboxes and not a `MultiSelect`, so that a marketer sees how far along every piece is without opening a list. The pieces and the languages are lists and not data tables, since a piece's ticks have to wrap as languages are added, and a wordless piece has one tick across them all. The pieces come in pages and not in one list that scrolls, so that the later kinds aren't below hundreds of openings. The swap form has the browser's own selects and not a `SearchableSelect`, since each lists only one campaign's pieces or one kind's, and a phone then shows its own picker.

## Putting it online
Stet's pages are experimental.

Take a backup before you first deploy a release that has campaigns. It upgrades the saved orders as it starts, and an earlier release can then only start from that backup. Take one too before you first deploy a release that saves who sent each invitation, since an earlier one refuses the data that it writes.

Earlier releases didn't save who sent an invitation. If an admin was disabled or demoted in the week before you upgrade, look through those that People still lists.

For a hosting service, run `stet release --verify --target x86_64-linux-gnu` and then `stet deploy docker`, which adds a Dockerfile and out/backup. Ship everything in out/, and give it these settings. `stet doc DEPLOY BACKUPS` has the rest.
- HOST=0.0.0.0 serves other machines, and PORT is 8080 by default. HOSTS lists the names that people call it by, separated by commas, such as notes.example.com or a router's nas.lan or nas.fritz.box. The server refuses any other, apart from an address or a local name such as localhost.
- STET_BEHIND_PROXY=https says that a proxy in front of it handles TLS. With no proxy, as on a local network, set it to `none`. Passwords and cookies then travel unencrypted.
- DATA is the folder that it saves in, which has to be on a disk that lasts. After the first start, set DATA_THERE=1, so that it won't start empty if that disk is missing. Back it up with `out/backup --from FOLDER --to NEW_FOLDER`, and never with cp.
- ADMIN_EMAIL and ADMIN_PASSWORD add an admin. Use an address that's yours, since its mail can reset the password. If no admin can sign in, a new address adds another.
- SMTP is the mail relay's HOST:PORT, and SMTP_LOGIN is user:password@HOST if it needs a login. MAIL_FROM is the sender's address, and SITE_URL is where a mail's links lead.
