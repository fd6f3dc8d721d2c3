# Ten Seconds to Midnight

This is a puzzle in a web page, for anyone who likes to plan a few moves ahead. You and Robin are on opposite sides of a packed square, with ten seconds left in the year. Before each number is called you may take a step. Then every reveler whose hat number divides the count steps forward, and pushes anyone ahead. Use their shoves to be beside Robin at midnight.

A tour of twelve cities follows midnight west, and teaches one trick at a time. After-parties make a new crowd whenever you like, and their addresses can be shared. You can also make a crowd of your own, learn at once how hard it is, and send it to a friend.

## Play a first game

You need Stet, the language that the game is written in, and Node 22.15 or later. Stet's pages are experimental, and this one has only been tried in Chromium.

1. Run `stet run --watch` in this folder. It builds the page and serves it until you stop it.
2. Open <http://127.0.0.1:8080/?city=auckland>.
3. Press Right, Right and Down. That puts you in front of a reveler with a 2 on their hat.
4. Press Space seven times to stand still, while that reveler shoves you across the square.

The clock strikes, fireworks go up, and the page says "Happy New Year!" and "You and Robin are side by side as the clock strikes." Its button, "On to Sydney", opens the next city.

| To | Press | Or click |
|-|-|-|
| Step | An arrow key | A spot beside you, or the pad |
| Stand still | Space | Yourself, or Stand |
| Undo, redo or restart | Z, Y or R | Their buttons, or a past number in the countdown |
| Get a hint | H | Hint |

In the editor, the arrow keys choose a spot, and Space or Enter paints it. Tab reaches the brushes and the other buttons, and Z and Y undo and redo.

## The rules

[SPEC.md](SPEC.md) gives the rules that the game began with. These settle what it leaves open.

### What must always hold

- An address opens the crowd that it names, or the page says that it couldn't.
- A shared address opens the same crowd for anyone and for good, even in a later version of the page. For a private party, that's exactly the crowd that was drawn. So a new way of making after-parties would need a new kind of address.
- The editor's verdict is exactly true of the crowd on the screen.
- Only your edits change your draft. Playing, or opening someone's link, never does.
- Saving a win never removes a name from progress that can be read.
- One press of Space does one thing at most. On a pad button that's been tabbed to, it makes the move that the rings forecast, wherever the pointer is.
- One tap, click or Space too many never skips an ending.
- A tap or click on the square makes the same move whether or not the crowd has finished moving.
- Nothing covers a button or leaves the backdrop, with a browser font of 16 to 24 pixels in a window at least 320 wide. The page grows with its text, and scrolls if it has to.

### Steps and shoves

- A crowd has exactly one You and one Robin. You start in one of the first two columns, and Robin in one of the last two, which counts as opposite sides. In the cities and after-parties, both start against the edge.
- You always move the same friend, and Robin moves only when pushed. You may stand still, and you can't push or walk out of the square. The clock waits for you.
- A count has two beats: those facing left or right go first, and then those facing up or down. So revelers whose paths cross both get their step.
- Pushes that meet head on cancel completely, even two against one. So do two that want the same empty spot. A canceled push goes no further, so it doesn't contest a gap beyond the reveler who stopped it.
- The square has no walls, so only an opposing push can stop a reveler. Whoever goes over the edge is gone, and if that's you or Robin, the game is lost.
- Side by side means sharing an edge, after 1 has been called and its revelers have moved.

### Rings and hints

- Dashed rings show where you and Robin are about to be shoved if you stand still. To see that for a step, point at it, or tab to it on the pad. They go back to standing still if that step is blocked, and after any move that isn't made on the pad.
- A hint stays until the position changes.

### Keys, taps and clicks

- Space presses a button that the keyboard has tabbed to, and otherwise stands still. After an arrow key, a click or a tap, it stands still until the next Tab.
- If the button that was tabbed to has gone gray, as Undo does at 10, Space does nothing. If it has gone altogether, as Try again does, Space stands still.
- Z, Y, R and H go by the letter that's typed, and not by the key's place on the keyboard.
- A tap takes its step at once, with no preview, since Undo is free. During a surge, a tap or click on the square counts from where the surge leaves You. So two quick taps on one spot are two moves.

### Endings

- An ending covers the pad's place. For its first second, its button is dimmed, and taps and clicks on the ending do nothing. The tools work at once.
- An ending gives the focus to its own button. That isn't tabbing, so Space doesn't press it. Enter does, and always counts as meant, even straight after it pressed Stand.
- No ending or message moves the tools, since room is kept for the longest. The page scrolls to show an ending only after its first second, and only if the tools are out of sight.

### Addresses

- If an address has `city`, that alone decides its crowd. Otherwise `own` alone does, and otherwise `party` and `crowd` do. `?editor` opens the editor, unless the address has one of those four. Other parameters are ignored.
- An address that has one of the four but leads to no crowd opens the tour, with a notice that stays until a move is made or another crowd is opened.
- An address such as `/?own=5x3-eee3de-PeeeF-10reeee` has the columns by the rows, and then each row from the top. `e` is an empty spot, `P` is You, `F` is Robin, and a reveler is a hat and `l`, `r`, `u` or `d`. Any other spelling leads to no crowd, and so does a crowd that the editor couldn't make or wouldn't let you play.
- Copy link is in the editor, private parties and after-parties. It copies the crowd's whole address, without any other parameters, or shows it to copy by hand if the browser refuses.

### What's remembered

- A game in progress isn't saved. A reload, Back, the editor or another crowd drops it, without asking. Going between two addresses of the same city or party doesn't.
- Solved cities are saved. A saved name that the page doesn't know is neither shown nor counted. Winning a party solves no city, even if it has a city's crowd.
- The draft is saved, even if it can't be played, and a browser's tabs share it.
- Progress that can't be read at all starts afresh. So does a draft that can't be read, and that costs no solved city.

### The editor

- "Make a crowd", in the Cities dialog, opens your draft. The first is 7 columns by 5 rows, with only You and Robin, in row 3. "Edit this crowd" puts the start of the crowd that you're playing in place of your draft, as one edit.
- You pick a brush, and then spots, which are painted by a click or a tap, and not by dragging. Picking a hat or a facing picks the reveler's brush too.
- A reveler replaces any reveler on the spot, and a friend can't be covered or erased. A friend moves only to a free spot in the two columns where they may start.
- The square has 5 to 9 columns and 3 to 7 rows. A row comes or goes at the bottom, and a column just left of Robin's, wherever Robin is. Its revelers go with it, and a row with a friend in it can't be removed.
- A refused edit says why, and that includes a size beyond the limits. Neither it nor one that changes nothing counts as an edit, so neither costs a Redo.
- Undo and Redo go through all of this visit's edits, even after playing. A reload drops that history. So does an edit in another tab, so that Undo can't erase it.
- The verdict says how many sequences of ten allowed moves win. If none does, it gives the fewest steps short of any ending at midnight, or else says that one of you is always swept out. It's worked out with each edit, so it's never late.
- A draft can be played or shared only while there's a way to win, and standing still throughout isn't one. If standing still wins, the verdict counts it as one of the ways, and adds that the crowd can't be played.
- Play opens the crowd as a "Private party", at its own address, and Back returns to the editor.

### A phone held sideways

- The sideways layout is for any window that's wider than it's tall, and is under 1000 pixels wide and 500 high.
- The whole square, the count, the status line, the pad and the tools are on the first screen, and so are an ending and its button. The advice, the list of counts, Edit this crowd and Copy link are below them.
- With the usual font of 16 pixels, that fits down to 640 wide and 280 high, and the pad's buttons and the tools are at least 30 pixels each way. A smaller window or a larger font may need a scroll.

## What's proved

The proofs are about the rules, and not the page. What it draws and says, what its buttons do, and how it uses the address and the browser's storage are only tested. The proofs don't rule out a crash or a long wait, and they trust the code's own test of whether a spot is inside the square.

A count has two beats, one for the rows and one for the columns. A reveler is *called* if their hat divides the count. These hold on each beat, for every crowd and count:

- Nobody shares a square.
- A called reveler steps forward on their beat, unless their push is opposed. A push passes along an unbroken line of guests. It's opposed if it reaches a called reveler who faces it, or a gap that a push from the other side reaches too. So neither of two pushes into one gap wins.
- Anybody else moves exactly when the guest right behind them moves into their spot.
- Nobody advances against a called reveler who faces them along an unbroken line, and no reveler is pushed backward on their own count.
- Nobody moves more than one spot, appears, changes hats, or vanishes except over the edge.

These hold for every game:

- A turn is your move, then the rows, then the columns, and the turns call each number from ten down to one. A count that calls no reveler moves nobody.
- A move is refused only if the game is over, or it's a step onto a guest or out of the square. Your step takes you one spot that way, and moves nobody else.
- A game is won exactly when ten moves have been made and the friends share an edge. A loss names a friend who is really gone, or else how many steps short you were.
- The scenes that animate a turn begin with your move, and end with everybody where the rules leave them.
- Before a count, the revelers who are marked to be lit up are exactly those that it calls.
- The solver finds a win exactly when there is one. A hint's move keeps a win within reach, and a hint to go back names the latest unfinished position that can be won.

Adding a win to the progress keeps every name that's there, marks that city as solved, and changes no other city.

These hold for a crowd of your own:

- The verdict is exact, whether it gives the number of ways to win, gives the fewest steps short, or says that one of you is always swept out. The crowd that's made from a draft has just the draft's guests, each on their spot.
- Every draft has an allowed size, one You in the first two columns and one Robin in the last two.
- Painting or resizing is refused exactly when the rules above say so, and otherwise changes only what it should. Which reason is given is only tested.
- A draft's spelling in a link reads back as that very draft, and no other text reads as any draft. That the spelling is the one above, so that old links keep their crowds, is only tested.
- A draft is judged fit to play exactly when it has a way to win, and standing still isn't one. Just those drafts make a private party, which has the draft's crowd and the true count of ways. That the editor's buttons follow this judgment is only tested.
- If both friends start against the edge, standing still can't win. So such a draft makes a party whenever it has a way to win.

Every crowd is checked before it's played. It has to have one You and one Robin, on opposite sides and at most one step in. Its solution is replayed and has to win, and standing still is replayed and has to lose. The cities are checked as the page is built, and a party as it's opened. It's proved that nothing becomes a puzzle without passing this check, that the check turns no fit crowd away, and that no puzzle can be won without taking a step.

## What's only tested

- **The claims say what was meant.** The rules and the verdict agree with a second version in plain.tests, which shares no code with them.
- **The page plays by the rules.** After any mix of moves, undoing and hints, it shows the game that those moves lead to. All twelve cities can be won through its buttons, and their friends start against the edge.
- **What it shows is true.** That covers the rings, the scenes in the middle of a surge, the arrows, the countdown, the hints and each ending's words.
- **Each key, tap and click does what the rules say.** That includes Space, a press during a surge, and a stray press on an ending. The keyboard can preview whatever the pointer can.
- **Addresses open the right crowd,** or show the notice, and shared addresses keep their crowds.
- **Saved cities and the draft are kept,** with two tabs, full storage, unknown names or spoiled data.
- **The editor shows the draft and its verdict,** and only edits change the draft. It works by keyboard and by taps. Play and Copy link use the draft's address, and are off when it would lead to no crowd. A link that the browser won't copy is shown instead.
- **The layout fits** at widths from 320 to 1920 pixels, on a sideways phone, and with fonts of 16 to 24 pixels. The tools keep still.
- **A player can see** who steps next, each hat's number and the rings.
- **The sound is right.** Each count has a note, a win and a loss each have their tune, and muted means silent.
- **It's quick enough.** In the slowest crowds that a search could find, an edit takes about a tenth of a second, and a hint less. A slower crowd may exist, and a phone will take longer.
- **Making an after-party comes to an end.** A packed one has taken a tenth of a second typically, and under a second at worst. It uses a quicker search than the hints do, which may pass over a crowd that can be won.

No test looks at the other colors, or at how the skylines are drawn.

## Check a change

    stet test site/src/hints.tests   # runs one file's tests
    stet test                        # runs all of those in site/src
    stet test --scripts              # also runs those in test/, on the built site
    stet prove                       # proves the claims
    stet release                     # writes the site to site/dist

The full tests take many minutes, about seven on four cores, so run one file's while you work. Add `--only WORD` to run just the tests whose titles have that word. Many of them need Chromium.

## The code

It's all in site/src, where a file's tests and styles are beside it. The page tests share page_helpers.tests, and site/style.css names the colors and the screen layouts that the styles share. A page test can't hear a note, see a pixel, time an edit, refuse a copy or change the browser's font, so those tests are Node scripts in test/.

| Part | Files |
|-|-|
| Rules | grid, crowd, surge, game, puzzle, progress |
| Claims that have files of their own | surge_claims, stop_claims, winnable |
| Crowds and their solutions | sketch, tour, tour_crowds, party, solver, hints |
| A crowd of your own | draft, verdict, appraisal, link, private_party |
| What to show | scene, words, skyline |
| State | play, arrival, venue, keys, sound, editing, editor_keys, sharing |
| Views | app, board, people, targets, forecast, controls, countdown, report, sky, clock, help, modal, crowd_actions |
| The editor's views | editor, brushes, spots |

It uses Stet's look, icons, dialog, shortcuts and undo, and its Tailwind only to name the layouts. It leaves out toasts, since a hint or a broken address's notice has to stay until the player moves on, and "Link copied." has to go as soon as the crowd changes. It leaves out tooltips, since anything that needs explaining has to be readable on a touch screen too, and list_keys, which moves along a list and not over a square.
