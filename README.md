# Splice

A web app for a game studio that cuts its ads from shared pieces. Marketers order every combination of the openings, gameplay scenes, closing cards and languages that they tick. Artists keep the list of pieces and tick off each video as it's made. Everyone sees which ads can be assembled now, what the others lack, and which missing video would finish the most ads. Orders belong to campaigns, which everyone can follow, and which their owners can move, rename or cancel as a whole, or swap a piece in. The videos themselves are kept elsewhere.

    ADMIN_EMAIL=you@example.com ADMIN_PASSWORD=a-long-password stet run --watch

Open http://127.0.0.1:8081 and sign in as that admin, who can do both jobs. Add some languages and pieces, and order an ad. Under People, invite marketers and artists, or give a role to those who have created an account. `stet run` prints the mail that it would send, and needs Node 22.15 or later. Admins can demote or disable each other. When someone leaves, an admin can disable them and then set their orders aside, so that those stop counting until they're brought back.

Renaming or redoing a piece leaves its ads assembled. So add a new version as a new piece, and retire the old one. A marketer can then use "Swap a piece", on their campaign's screen, to give all of its open ads the new one.

[NOTES.md](NOTES.md) has the rules.

## What's proved, and what's only tested
`stet prove --thorough` checks the proofs, and `stet test --thorough --scripts` runs the tests.

**Proved for every mutation,** including any that's added later (src/rules.stet):
- Nobody can place, change or cancel someone else's order, or rename their campaign. Only marketers and admins place orders, though anyone may put an order of theirs in another campaign.
- Only an admin sets orders aside or brings them back, and no order changes as they do. An account has to be disabled at the time that its orders are set aside.
- Only artists and admins change the lists, the ticks and what's assembled.
- An ad has one piece of each kind and a language, and never loses or swaps one.
- An ad is only marked as assembled while all three pieces are ready in its language, and can't be marked again unless it's reopened.
- Nothing but reopening an ad takes a person above 10,000 orders for open ads, or the studio above 40,000 open ads, or adds to a count that's over already. Bringing orders back is only held to the studio's limit.
- Identical ads are one ad. No two languages, and no two pieces of one kind, come to have the same name (src/validity.stet).

**Proved of what the server answers,** from whatever rows are saved (src/rows.stet says what those mean):
- An ad lacks exactly those of its pieces that aren't ready in its language. A wordless piece is ready in every language once its one video is ticked, and any other just in the languages ticked.
- An order that's set aside counts for nothing in any of these.
- An ad that anyone has an order for, and that isn't assembled, is ready if it lacks nothing, and is otherwise waiting. It's due on the earliest date of its orders.
- Each tab of ads lists just its own, once each, with the right count, pieces and language. So does "Only mine" (src/ads_claims.stet).
- An ad's own screen is told the same pieces as missing. The orders that it's given to cancel are just the caller's own for that ad, and what it's given to order is that ad and no other.
- The queue lists each video that a waiting ad lacks, once, and no other. Its score is the number of waiting ads that lack only it. A shared ad counts once, and an assembled or canceled one counts for nothing (src/queue_claims.stet).
- A higher score comes first. Ties go by how many ads need the video, then by the earliest due date, and then by the most urgent ad's number. The counts, dates and titles that are given are those.
- The line above the ads names a missing video that no other would beat, and only sends anyone to a list that's empty.
- Campaigns lists each campaign once, leaving out just those that are set aside, and those that "Only mine" or being finished hides. Each has the right numbers of assembled, ready and waiting ads, and the earliest date of its own orders for open ads (src/campaigns_claims.stet).
- A campaign's screen is given just its ads, with its own dates and where their videos are. Its videos are those that the queue would list, in the same order, if only its ads and dates counted. So once they're all made none of its ads waits, and if any is left out one still does.
- Each piece that the swap form is given is marked as in use just if one of the campaign's open ads has it.
- Everyone with a role is given the ads, the campaigns and the queue. A newcomer gets one and the same refusal from each of the studio's queries and mutations, whatever is saved (src/secrecy.stet). That covers the 33 that are listed there, and not how long a reply takes.

**Proved of each of today's mutations:**
- Ordering gives the marketer's campaign of that name, or a new one if they have none, one order for each combination that they ticked, and for no other. One that it had already keeps the earlier date, so none of those ads is due later than they asked. Other orders, campaigns' names and assembled ads stay as they were, and nothing that's retired is ordered. An order for up to 500 ads is accepted if its parts are on offer, its day hasn't passed and it raises neither count above its limit.
- Canceling removes just the caller's orders for the ads that they named, in one campaign or in all, and is accepted if their screen was up to date. Editing an order changes just that one, and never puts it in a campaign that has the ad already.
- Moving a campaign gives all of its orders the new date, and canceling it removes them all. Renaming it changes only its name. None of these changes an ad, or any other campaign or its orders. Each is accepted just if the caller owns the campaign and was shown its latest revision, and the day hasn't passed, the name is free among their campaigns, or as many open ads leave the lists as they confirmed.
- After a swap, none of the campaign's open ads has the old piece. For each that had it, the campaign has the ad with the new piece and the same other pieces and language, due no later unless it's assembled. Its other orders stay as they were, except that one for such an ad may be brought forward to the old ad's date if it isn't assembled. No saved ad and no other campaign's order changes, and the marketer is told how many open ads had the piece (src/swaps_claims.stet).
- A swap is accepted just if the caller is a marketer or an admin, owns the campaign and was shown its latest revision, one of its open ads has the old piece, the new one is another of that kind and isn't retired, and it doesn't raise the studio's count above 40,000.
- Setting orders aside takes just as many open ads off the lists as the admin confirmed. Disabling an account changes none of the studio's rows, and enabling it brings its orders back. Bringing them back by themselves is refused just if it would raise the studio's count above 40,000. None of these touches another account's orders.
- An artist can mark any ads that lack nothing and aren't assembled, and just those are marked. Reopening an ad, or saying where its video is, changes no other, and is refused if the ad has been assembled again since their screen showed it.
- An artist can tick or untick any video that a piece needs, and no other tick changes. A piece that's changed to wordless, or back, keeps its languages' ticks.
- An artist can undo their own tick and nobody else's. A tick and its Undo leave every video with the artist who had started on it.
- Nobody can start on a video that another artist has started, and starting on one or handing it back takes no other from its artist. Starting, handing back and retiring change nothing about which ads are wanted or what they lack, and nor does adding or renaming a language.
- Editing a piece or renaming a language saves what was typed, and doesn't bring back one that's retired. Ticking, undoing, starting and handing back leave a piece's details as they were.

**Where the proofs stop.** They take Stet's word for the store and for who is signed in. They say nothing about a call that panics or runs out of memory. The rules for every mutation are about changes, so the rows that another release saved aren't proved to keep them, the one about names is only proved of a list that has no two alike already, and a person's limit of rows in which every order's ad exists. When two names are alike (src/naming.stet) and how a campaign's name is trimmed are only tested. Names go by their letters, so a Cyrillic "о" isn't a Latin "o".

**Checked at run time:**
- The rules for every mutation are checked again before each change is saved, apart from the limits on open ads, which ordering, swapping and bringing orders back check for themselves. A swap only checks the studio's, since it can't raise its owner's count. The rules about an ad's parts, identical ads and names are also checked of all the rows, when a release first starts on what another saved. Of names, these checks only ignore case and the spaces at either end.
- A campaign is saved just while it has an order, and nobody has two with one name. Those are checked at each change, and aren't proved.
- Only an admin can set someone else's name. That's checked at each change, and isn't proved.

**Only tested:**
- That a change, such as a swap, is saved whole and once, through lost replies, crashes and several people acting at once, and that a refused one saves nothing.
- That no request panics, that the other valid requests are accepted, and that an order is refused if it's for over 500 ads, is due on a day that has passed or is edited or canceled from an old screen.
- That every change to a campaign's orders gives it a new revision, which is how a move, a renaming, a swap or a canceling from an old screen is refused.
- The numbers that a marketer is told: how many more ads fit, how many they had already ordered, how many dates were brought forward and, at first, how many ads will leave with a campaign.
- The order that campaigns are listed in, and each row's name, owner, number of videos and mark as finished.
- That orders from before there were campaigns fall into them. test/old_data.py starts on data that such a release saved.
- The number that an admin is first told will leave the lists, whose orders People shows as set aside, and that orders which are set aside leave an ad's list of marketers and campaigns.
- The order form's preview and suggestions, which pieces the swap form offers, the orders listed on an ad's screen, the lists of pieces and languages, and the people, campaigns and places that are shown beside an ad or a video.
- Accounts, roles and mail. That a visitor learns nothing, and that only admins see email addresses, is tested by comparing every reply in two studios that differ in a secret (src/access.tests). That also covers newcomers, for any export that's added later.
- The built server as a whole. In test/large_studio.py, four people order 10,000 ads and then change things at once, campaigns are moved, renamed and canceled and have pieces swapped, one's orders are set aside and brought back, and its answers are compared with a slow model. In test/full_studio.py, people order up to each limit, alone and at once, pieces are swapped at the limits and over them, and the screens answer with 40,000 waiting ads and the longest names. In test/long_history.py, every query still answers beside 400,000 ads that are canceled or assembled, and a campaign of 50,000 is moved and renamed, has a piece swapped in its one open ad, and is canceled.

Nothing about the page is proved. It fetches all the ads on a tab at once, which took under a second for 40,000. Far more than that on one tab is too much for a request. The limits on open ads don't cover the Assembled tab, a campaign's assembled ads or reopening. And a shared ad lists each marketer and campaign, so the first screen fails if about 35 people each have 10,000 open ads, with the longest names. Campaigns took 0.8 s for 40,000 campaigns. A campaign of 400,000 orders took about 2 s to move or cancel, and 4.5 s to list its ads. A swap of 10,000 ads in a full studio took 0.25 s. One change may write 64 MiB, so a campaign that's far larger would be refused. An order counts the open ads by reading every order that hasn't been canceled, which took 0.04 s for 40,000 and 0.24 s for 400,000, and other changes wait meanwhile. A request may use 512 MiB, and a full studio's ranking can need over half of that.

## Finding your way
- src/ is the server. Begin with state.stet for the data, rules.stet for how it may change, and access.stet for who may see it. A file whose name ends in _claims says what a module's claims mean. The tests are beside the code, and most start from the small studio in studio.tests.
- site/ is the page, which starts in site/src/app.stet. share/ has what both sides use.
- After changing a saved type, run `stet accept`, and commit saved/.

The page uses Stet's look, data table, tabs, dialogs, menus, combobox, toasts, tooltips and icons. Three of its parts might have fitted, and were left. The order form has columns of checkboxes and not a `MultiSelect`, so that a marketer sees how far along every piece is without opening a list. The pieces and the languages are lists and not data tables, since a piece's ticks have to wrap as languages are added, and a wordless piece has one tick across them all. The swap form has the browser's own selects and not a `SearchableSelect`, since each lists only one campaign's pieces or one kind's, and a phone then shows its own picker.

## Putting it online
Stet's pages are experimental.

Take a backup before you first deploy a release that has campaigns. It upgrades the saved orders as it starts, and an earlier release can then only start from that backup.

For a hosting service, run `stet release --verify --target x86_64-linux-gnu` and then `stet deploy docker`, which adds a Dockerfile and out/backup. Ship everything in out/, and give it these settings. `stet doc DEPLOY BACKUPS` has the rest.
- HOST=0.0.0.0 serves other machines, and PORT is 8080 by default. HOSTS lists the names that people call it by, separated by commas, such as notes.example.com or a router's nas.lan or nas.fritz.box. The server refuses any other, apart from an address or a local name such as localhost.
- STET_BEHIND_PROXY=https says that a proxy in front of it handles TLS. With no proxy, as on a local network, set it to `none`. Passwords and cookies then travel unencrypted.
- DATA is the folder that it saves in, which has to be on a disk that lasts. After the first start, set DATA_THERE=1, so that it won't start empty if that disk is missing. Back it up with `out/backup --from FOLDER --to NEW_FOLDER`, and never with cp.
- ADMIN_EMAIL and ADMIN_PASSWORD add an admin. Use an address that's yours, since its mail can reset the password. If no admin can sign in, a new address adds another.
- SMTP is the mail relay's HOST:PORT, and SMTP_LOGIN is user:password@HOST if it needs a login. MAIL_FROM is the sender's address, and SITE_URL is where a mail's links lead.
