# Ten Seconds to Midnight

A puzzle in a web page. You and Robin are on opposite sides of a packed square, with ten seconds left in the year. Before each number is called you may take a step. Then every reveler whose hat number divides the count steps forward, and pushes anyone ahead. Use their shoves to be beside Robin at midnight.

A tour of twelve cities follows midnight west, and teaches one trick at a time. After-parties make a new crowd whenever you like, and their addresses can be shared. The browser remembers which cities you've solved, but not a game in progress.

| To | Press | Or click |
|-|-|-|
| Step | An arrow key | A spot beside you, or the pad |
| Stand still | Space | Yourself, or Stand |
| Undo, redo or restart | Z, Y or R | Their buttons, or a past number in the countdown |
| Get a hint | H | Hint |

Space always stands still, so outside a dialog it's Enter that presses a button. Dashed rings show where you and Robin are about to be shoved.

It's written in Stet, whose pages are experimental, and has only been tried in Chromium. It needs Node 22.15 or later.

    stet run --watch    # serves it, and prints its address
    stet test           # runs the tests, some of them in Chromium
    stet prove          # proves the claims
    stet release        # writes the site to site/dist

## The rules

[SPEC.md](SPEC.md) gives four: a reveler steps unaided exactly on the multiples of their hat, opposing pushes cancel, nobody shares a square, and every crowd has a checked solution while standing still never wins. It leaves these open, so they were decided here.

- You always move the same friend, and Robin moves only when pushed. You may stand still, and you can't push or walk out of the square. The clock waits for you.
- A count has two beats: those facing left or right go first, and then those facing up or down. So revelers whose paths cross both get their step.
- Pushes that meet head on cancel completely, even two against one. So do two that want the same empty spot.
- The square has no walls, so only an opposing push can stop a reveler. Whoever goes over the edge is gone, and if that's you or Robin, the game is lost.
- Side by side means sharing an edge, after 1 has been called and its revelers have moved.

## What's proved

For every crowd, count and beat:

- Nobody shares a square.
- A reveler whose hat divides the count steps forward on their beat, unless another such reveler is coming straight at them with at most one empty spot in between.
- Anybody else moves only when the guest right behind them moves into their spot, and whoever moves pushes the guest ahead.
- Nobody advances against a called reveler who faces them along an unbroken line, and no reveler is pushed backward on their own count.
- Nobody moves more than one spot in a beat, or vanishes except over the edge. Your own step moves nobody else.
- A game is won exactly when ten moves have been made and the friends share an edge.

Every crowd is also checked before it's played: the friends start on opposite sides, its solution is replayed and wins, and standing still is replayed and loses. The tour's crowds are checked as the page is built, and an after-party's as it's made. What's proved is that no `Puzzle` can exist without passing that check.

## What's only tested

- That two pushes into one gap both stop. Every row of six spots, filled with called and uncalled revelers, is compared with a second version of the rule.
- That a turn is your move, then the rows, then the columns, for each count from ten to one.
- That the solver and the hints find a win whenever there's one, and that making an after-party comes to an end. A packed one took a tenth of a second typically, and 0.8 seconds at worst, in 60 tries.
- The page itself: what it draws and says, the forecast, undo, addresses and saved progress. The tests win all twelve cities through its buttons. No test listens to the sound.

## The code

It's all in site/src, where a file's tests and styles are beside it.

| Part | Files |
|-|-|
| Rules | grid, crowd, surge, surge_claims, game, puzzle |
| Crowds and their solutions | sketch, tour, tour_crowds, party, solver, hints |
| What to show | scene, words, skyline |
| State | play, venue, keys, sound |
| Views | app, board, people, targets, forecast, controls, countdown, report, sky, clock, help |

It uses Stet's look, icons, dialog, shortcuts and undo. It leaves out toasts, since a hint has to stay until it's been used, and tooltips, since anything that needs explaining has to be readable on a touch screen too.
