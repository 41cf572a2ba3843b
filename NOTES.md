# Notes

## Open questions for the owner
1. **Is a wordless piece ready before its video exists?** The brief says that it counts as ready in every language, so it does from the moment that it's added. But an artist may say that its video isn't made yet. It then has one tick for all languages, and is ranked like any other missing piece.
2. **Should someone be able to clear the orders of a marketer who has left?** The brief says that one person's cancellation never removes another's order, so nobody can, not even an admin. Those ads go on waiting until they're made.
3. **Does an ad that lacks two pieces count toward either?** A piece is said to finish only the ads that lack nothing else. The others that need it are shown beside that, and settle ties.

## Rules that must always hold

### Who may see and do what
| | Newcomer | Marketer | Artist | Admin |
|-|-|-|-|-|
| See the pieces, ads, orders and ranking | | yes | yes | yes |
| Order ads | | yes | | yes |
| Change or cancel an order | | their own | their own | their own |
| Keep the pieces and languages, and tick off what's made | | | yes | yes |
| Mark an ad as assembled, or take that back | | | yes | yes |
| See email addresses, invite people, give roles and disable accounts | | | | yes |

Anyone can create an account. They're a newcomer, and learn nothing about the studio's work, until an admin gives them a role.

### Ads and orders
- An ad is one opening, one gameplay scene, one closing card and one language, all from the studio's lists. What an ad is made of never changes.
- Identical ads are one ad, however many people order it. It's listed once, counted once and assembled once.
- Nobody can place, change or cancel someone else's order.
- An ad stays wanted for as long as anyone has an order for it.

### Readiness
- A wordless piece that's made is ready in every language, including one that's added later.
- Any other piece is ready only in the languages that are ticked.
- An ad can be assembled exactly when all three of its pieces are ready in its language. Otherwise the app names each piece that it lacks.
- Nobody can mark an ad as assembled while it lacks a piece.

### The ranking
- Every missing piece that a waiting ad needs is ranked, once for each language that it's needed in. A wordless one is ranked once for all languages.
- A piece's score is the number of waiting ads that lack it and nothing else, and a higher score always comes first.
- Ads that are assembled, or that nobody wants any more, count for nothing.

### The lists
- Pieces and languages are never deleted, and a piece never changes its kind, so no ad loses a part.
