# Reviews

## 2027-01-09, at 7c221b7 (after "Swap a piece")
I read the server, its claims and the page, and tried the built server, scenes and Chromium. These all came out right:
- Swaps of 10,000 shared ads, killed partway, sent six at once, and sent by another marketer. The swap form at phone width, with a long name.
- Impossible, half-typed and far-off dates. Odd characters in names, through the ranking's links. Ad numbers and counts at their extremes.
- The screens with 40,000 open ads, and canceling 12,000 selected ads at once. Random clicks, starting from a campaign's screen.
- A visitor, inviting a member again, joining while invited, withdrawing a disabled invitation, and restarting with a member's address as ADMIN_EMAIL.

I didn't try damaged data files or a restore from backup.

### Bugs, worst first
**1. After a swap, an old screen says that orders were canceled, and none was.**
- Input: Mia has 4 open ads in Spring, all with Logo. On Spring's screen she selects all 4 and presses "Cancel 4 of mine". That tab's connection drops. In another window she swaps Logo for Badge. In the first she presses "Yes, cancel", and its connection comes back. With a good connection it only happens if she confirms before the tab has heard of the swap.
- Right: it's refused, since the orders have changed since her screen showed them, as it is if she has changed their date or campaign. README.md said that an order is refused if it's "canceled from an old screen", and NOTES.md has a swapped order live on, with its date.
- Seen, in Chromium: "Canceled 4 orders.", and she's taken to Campaigns. Spring still has 4 waiting ads, so artists are still sent to make their videos. Without the page: read `campaigns/ads`, swap, and send those ads' `own_orders` to `orders/cancel`. It answers 200 and removes nothing.

**2. Some names are wrongly taken as the same, or as different.** These are small, and need unusual text.
- Mia orders one ad for "Cup " with England's flag emoji, and another for "Cup " with Scotland's. They look different, so they should be two campaigns. Both ads went into England's, with no warning, so moving or canceling that would take Scotland's too.
- An artist adds the openings "Işık" and "IŞIK", which is the same Turkish word in capitals. NOTES.md refuses a second name "whatever its case". Both were accepted, and as campaign names they made two campaigns. So were "é" and "e", U+200D, U+0301, which differ only by an invisible character.
- An artist adds an opening whose name is just U+2800, the blank Braille cell. NOTES.md says that a name can't be wholly invisible. It was accepted.

### For the owner to decide
README.md or NOTES.md names each of these gaps. I tried them, and they could hurt someone.
- **A swap can merge ads for good, and doesn't say so.** A campaign has an ad with Hook, due May 1, and the same with Chase, due March 10. Swapping Hook for Chase says "1 ad was swapped", and leaves one ad. Swapping back leaves just the Hook ad, due March 10. A campaign that has every combination of two openings would lose half its ads to one wrong choice. Should the form warn of that?
- **A swap onto an assembled ad drops the earlier date.** A campaign has an assembled ad with Badge, due May 1, and the same with Logo, open and due March 10. After Logo is swapped for Badge and an artist reopens that ad, it's due on May 1.
- **Very long lists fail.** With the longest names, the Assembled tab and a campaign's ads fail at 140,000 ads (120,000 worked), and the first screen fails when 35 people each have 10,000 open ads (30 worked). With short names, 400,000 assembled ads took 10 s.
- **Swaps leave ads behind, which slow the first screen for good.** After 200 swaps of a 10,000-ad campaign, each of its two queries took 1.5 s, up from under 0.2 s after 10. No limit covers that.
- **Look-alike letters make a second piece.** "Hook" with Cyrillic o's, and in full-width letters, were both accepted beside "Hook". What looks like one ad could then be made twice.
