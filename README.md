# Splice

Splice is a web app for a game studio that cuts its ads from shared pieces. An ad is an opening, a gameplay scene and a closing card, in one language. Marketers order the combinations that they want, and artists tick off each video as it's made. A *video* is one piece in one language, and a wordless piece needs just one for all languages. The videos themselves are kept elsewhere.

Everyone sees which ads can be assembled now, what the others lack, and which missing video would finish the most ads. An ad is *open* while someone has an order for it and it isn't assembled. Orders belong to campaigns, which their owners can move to another date, rename or cancel as a whole.

## Try it
You need Stet, and Node 22.15 or later. Run this in the project's folder:

    ADMIN_EMAIL=you@example.com ADMIN_PASSWORD=a-long-password stet run --watch

Open http://127.0.0.1:8081, and sign in with that address and password. You're an admin, who can do both jobs, and the studio is empty.

1. Under **Languages**, add English and then German.
2. Under **Pieces**, add the openings Hook and Chase, the gameplay scene Boss and the closing card Logo. Tick "Wordless" as you add Boss, so that it's ready in every language.
3. On the same screen, tick the videos that are already made: Hook in both languages, Chase in German and Logo in English.
4. Under **Order**, tick all four pieces and both languages, type Spring as the campaign, and press "Place order". You get four ads. #1 is ready, #2 and #4 lack Logo in German, and #3 lacks Chase in English.
5. Open **Make next**. Logo in German is first, since it would finish 2 ads, and Chase in English would finish only 1. Press "Made" beside Logo.
6. Under **Ads**, three are now ready to assemble. Open #2, and press "Mark as assembled". **Campaigns** then shows that Spring has 1 ad assembled, 2 ready and 1 waiting.

Under People, you can invite marketers and artists, or give a role to those who have created an account. `stet run` prints the mail that it would send. When someone leaves, disable them, and then set their orders aside if those should stop counting.

Renaming or redoing a piece leaves its ads assembled. So add a new version as a new piece, and retire the old one. A marketer can then use "Swap a piece", on their campaign's screen, to give all of its open ads the new one.

[NOTES.md](NOTES.md) has the rules.

## What's proved, and what's only tested
`stet prove --thorough` checks the proofs, and `stet test --thorough --scripts` runs the tests.

The proofs are all about the server, and these are the main ones:
- Nobody can place, change or cancel someone else's order. Only marketers and admins add orders, only artists and admins change the lists, the ticks and what's assembled, and only an admin sets orders aside. Someone who has no role is refused each of today's requests about the studio's work.
- Identical ads are one ad. What an ad is made of never changes, and it's only marked as assembled while it lacks nothing.
- Each tab of Ads lists just the ads that belong on it, with what each lacks and when it's due. Each campaign has the right numbers of assembled, ready and waiting ads, and lists just the videos that it needs.
- Make next lists each video that a waiting ad lacks, once, and one that would finish more ads always comes first.
- An order that's accepted gives the campaign every combination that was ticked and no other, and none of those ads is then due later than it asked.
- Canceling, moving or renaming changes just the orders or the campaign that was chosen. After a swap, each open ad that had the old piece has given way to the one with the new, and no other campaign's order has changed.
- Ticking a video changes no other tick, and nobody can start on a video that another artist has.
- No order or swap takes a person above 10,000 orders for open ads, or the studio above 40,000 open ads. A swap never raises its owner's count, and otherwise those limits are checked on every call.
- A swap merges just as many ads as its owner confirmed. Canceling a campaign, or setting orders aside, takes just the confirmed number off the lists. Those numbers are checked on every call too.

The proofs take Stet's word for what's saved and for who is signed in, and say nothing about a request that panics or runs out of memory. They show that a change keeps the rules, and not that another release's data already does.

These are only tested:
- The whole page, and the example above.
- That no request panics.
- Accounts, invitations and mail, and that only admins see email addresses.
- That a change is saved whole and once, through crashes, lost replies and several people acting at once.
- Noticing that a screen is out of date, and the numbers that someone is told before they confirm.
- Which spellings count as one name, and the order that campaigns are listed in.
- Opening an earlier release's data, and the built server at its limits, where scripts in test/ also compare it with a slow model.

## Limits
One order can be for up to 500 ads. A person can have 10,000 orders for open ads, and the studio can have 40,000 open ads. Some things can still grow too large:
- The page fetches all the ads on a tab at once, which took under a second for 40,000. The limits on open ads don't cover the Assembled tab, a campaign's assembled ads or reopening. With the longest names, a list of 140,000 is too much for a request.
- A shared ad lists each marketer and campaign, so the first screen fails if about 35 people each have 10,000 open ads, with the longest names.
- Swaps leave the old ads behind, which slow the first screen for good. After 200 swaps of 10,000 ads, each of its two queries took 1.5 s.
- Campaigns took 0.8 s to list 40,000 campaigns. A campaign of 400,000 orders took about 2 s to move or cancel, and 4.5 s to list its ads. A swap of 10,000 ads in a full studio took 0.25 s. One change may write 64 MiB, so a campaign that's far larger would be refused.
- Canceling selected ads sends all of your orders for them, in every campaign. That's too large for a request at about 35,000 orders, or about 25,000 ads that have one each. "Cancel campaign" has no such limit.
- An order counts the open ads by reading every order that hasn't been canceled, which took 0.04 s for 40,000 and 0.24 s for 400,000. Other changes wait meanwhile.
- Beside 1,000 pieces, ticking one in 30 languages took about 4 s in Chromium, and 3 s with the others hidden. slow/ticking_speed.py measures that.
- A request may use 512 MiB, and a full studio's ranking can need over half of that.

Splice also has these known gaps:
- Some unusual names are wrongly taken as the same, such as two that differ only in England's and Scotland's flags. Others are wrongly taken as different, such as "Işık" and "IŞIK", or "Hook" with Latin and with Cyrillic o's.
- An order that's kept as a draft drops a piece that has since been retired, without saying so.
- Make next's Language filter hides the wordless videos.
- An invitation whose mail is refused looks like any other.

## Finding your way
The server is in src/. Begin with state.stet for the data, rules.stet for how it may change, and access.stet for who may see it. The page is in site/, and starts in site/src/app.stet. share/ has what both sides use. [AGENTS.md](AGENTS.md) says how to make a change.

The page uses Stet's look, data table, pagination, tabs, dialogs, menus, combobox, toasts, tooltips and icons. Three of its parts might have fitted, and were left. The order form has columns of checkboxes and not a `MultiSelect`, so that a marketer sees how far along every piece is without opening a list. The pieces and the languages are lists and not data tables, since a piece's ticks have to wrap as languages are added, and a wordless piece has one tick across them all. The pieces come in pages and not in one list that scrolls, so that the later kinds aren't below hundreds of openings. The swap form has the browser's own selects and not a `SearchableSelect`, since each lists only one campaign's pieces or one kind's, and a phone then shows its own picker.

## Putting it online
Stet's pages are experimental.

Take a backup before you first deploy a release that has campaigns. It upgrades the saved orders as it starts, and an earlier release can then only start from that backup. Take one too before you first deploy a release that saves who sent each invitation, since an earlier one refuses the data that it writes.

Earlier releases didn't save who sent an invitation, so upgrading withdraws none. If an admin was disabled or demoted in the week before you upgrade, look through those that People still lists.

For a hosting service, run `stet release --verify --target x86_64-linux-gnu` and then `stet deploy docker`, which adds a Dockerfile and out/backup. Ship everything in out/, and give it these settings. `stet doc DEPLOY BACKUPS` has the rest.
- HOST=0.0.0.0 serves other machines, and PORT is 8080 by default. HOSTS lists the names that people call it by, separated by commas, such as notes.example.com or a router's nas.lan or nas.fritz.box. The server refuses any other, apart from an address or a local name such as localhost.
- STET_BEHIND_PROXY=https says that a proxy in front of it handles TLS. With no proxy, as on a local network, set it to `none`. Passwords and cookies then travel unencrypted.
- DATA is the folder that it saves in, which has to be on a disk that lasts. After the first start, set DATA_THERE=1, so that it won't start empty if that disk is missing. Back it up with `out/backup --from FOLDER --to NEW_FOLDER`, and never with cp.
- ADMIN_EMAIL and ADMIN_PASSWORD add an admin. Use an address that's yours, since its mail can reset the password. If no admin can sign in, a new address adds another.
- SMTP is the mail relay's HOST:PORT, and SMTP_LOGIN is user:password@HOST if it needs a login. MAIL_FROM is the sender's address, and SITE_URL is where a mail's links lead.
