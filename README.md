# Splice

A web app for a game studio that cuts its ads from shared pieces. Marketers order every combination of the openings, gameplay scenes, closing cards and languages that they tick. Artists keep the list of pieces and tick off each video as it's made. Everyone sees which ads can be assembled now, what the others lack, and which missing video would finish the most ads. The videos themselves are kept elsewhere.

    ADMIN_EMAIL=you@example.com ADMIN_PASSWORD=a-long-password stet run --watch

Open http://127.0.0.1:8081 and sign in as that admin, who can do both jobs. Add some languages and pieces, and order an ad. Under People, invite marketers and artists, or give a role to those who have created an account. `stet run` prints the mail that it would send, and needs Node 22.15 or later. Admins can demote or disable each other.

[NOTES.md](NOTES.md) has the rules, and the questions that the brief leaves open.

## What's proved, and what's only tested
`stet prove --thorough` checks the proofs, and `stet test --thorough --scripts` runs the tests.

**Proved for every mutation** (src/rules.stet), and checked again before each change is saved:
- Nobody can place, change or cancel someone else's order, and only marketers and admins place orders.
- Only artists and admins change the lists, the ticks and what's assembled.
- An ad has one piece of each kind and a language, and never loses or swaps one.
- An ad is only marked as assembled while all three pieces are ready in its language, and can't be marked again unless it's reopened.

**Proved of the functions that work out the answers:**
- A wordless piece is ready in every language once its one video is ticked, and any other piece just in the languages ticked (src/readiness.stet).
- An ad lacks exactly those of its pieces that aren't ready in its language (src/catalog.stet).
- An ad that someone has ordered, and that isn't assembled, is ready if it lacks nothing, and is otherwise waiting (src/standing.stet).
- Given what each waiting ad lacks, the ranking lists each of those videos once, and no others. A video's score is the number of ads that lack only it, and a higher score comes first (src/ranking.stet).

**Only tested:**
- That the queries give those functions the right rows, and that the screens show their answers. test/large_studio.py also compares the built server's counts and ranking with a slow model, at 10,000 ads.
- That identical orders share one ad. The store also refuses a second ad with the same parts.
- That an allowed change is saved, and saved once, through lost replies, crashes and two people acting at once.
- The order of videos that tie, the "also needed by" counts, due dates, retiring, and who is making what.
- That a newcomer or a visitor learns nothing about the studio's work, and that only admins see email addresses. The studio's tables are private to one module, and reading them takes a `Viewer`, which a newcomer can't get.

Nothing about the page is proved. It fetches all the ads on a tab at once, which suits thousands of them and not hundreds of thousands.

## Finding your way
- src/ is the server. Begin with state.stet for the data, rules.stet for how it may change, and access.stet for who may see it. The tests are beside the code, and most start from the small studio in studio.tests.
- site/ is the page, which starts in site/src/app.stet. share/ has what both sides use.
- After changing a saved type, run `stet accept`, and commit saved/.

The page uses Stet's look, data table, tabs, dialogs, menus, toasts, tooltips and icons. Two of its parts might have fitted, and were left. The order form has columns of checkboxes and not a `MultiSelect`, so that a marketer sees how far along every piece is without opening a list. The pieces and the languages are lists and not data tables, since a piece's ticks have to wrap as languages are added, and a wordless piece has one tick across them all.

## Putting it online
Stet's pages are experimental.

For a hosting service, run `stet release --verify --target x86_64-linux-gnu` and then `stet deploy docker`, which adds a Dockerfile and out/backup. Ship everything in out/, and give it these settings. `stet doc DEPLOY BACKUPS` has the rest.
- HOST=0.0.0.0 serves other machines, and PORT is 8080 by default. HOSTS lists the names that people call it by, separated by commas, such as notes.example.com or a router's nas.lan or nas.fritz.box. The server refuses any other, apart from an address or a local name such as localhost.
- STET_BEHIND_PROXY=https says that a proxy in front of it handles TLS. With no proxy, as on a local network, set it to `none`. Passwords and cookies then travel unencrypted.
- DATA is the folder that it saves in, which has to be on a disk that lasts. After the first start, set DATA_THERE=1, so that it won't start empty if that disk is missing. Back it up with `out/backup --from FOLDER --to NEW_FOLDER`, and never with cp.
- ADMIN_EMAIL and ADMIN_PASSWORD add an admin. Use an address that's yours, since its mail can reset the password. If no admin can sign in, a new address adds another.
- SMTP is the mail relay's HOST:PORT, and SMTP_LOGIN is user:password@HOST if it needs a login. MAIL_FROM is the sender's address, and SITE_URL is where a mail's links lead.
