# Bell Game Scoreboard

A scoreboard for a physics lab's open day. Two separated visitors each flip a coin and answer red
or blue. They win by matching, except on two heads, when they must differ. No ordinary strategy
averages more than three wins in four, but entangled light can win 85%.

It's a web page with no server, written in Stet. Stet's pages are experimental, and this one has
only been tried in Chromium.

    stet run --watch    # serves it at http://127.0.0.1:8080 (needs Node 22.15 or later)
    stet test           # runs the tests
    stet prove          # proves the claims
    stet release        # writes the site to site/dist

## Using it

- **Game.** Fix the number of rounds, from 4 to 500. For each round, tap in both coins and both
  answers, or press the keys shown on the buttons, and score it. The cards below show the race
  against three in four, how surprising the score is, the apparent strategy and any hint of
  signaling. With nobody to play, watch a simulated pair.
- **Lab results.** Paste a line for each trial, as `coin A, coin B, answer A, answer B`, with a count
  in a fifth column if you like. The lab is then drawn beside every pair. The built-in example is
  made up, and is labeled so. It's known only by its counts, so an edited example passes as the lab's
  own.
- **Today.** This lists every game and every challenge, and downloads every round as CSV. Fix a
  challenge here, of 20 to 5,000 rounds, for all the visitors to play together.
- **The crowd's screen.** Today links to it, at `?screen=crowd`. Open it in a second tab of the same
  browser, and put that on a projector. A band along its bottom follows the latest pair.
- **Why 3 in 4?** Visitors can look for a plan that always wins.

Every tap is saved in the browser while it has room, and a second tab follows along. Tap in only one
tab at a time, since the browser can lose one of two saves that are made in the same instant.
The page is meant for one host's tab, the crowd's, and about 50,000 rounds.

A browser gives a site about 5 MB, which in Chromium holds some 50,000 rounds, less whatever else the
site keeps there. If storage is full or turned off, the page says so on every screen, and play goes
on. Rounds played since then are scored and can be downloaded, but **a reload or a closed tab loses
them,** so the page has the browser ask first. Once there's room again, the next tap in a game saves
them all, unless another tab has saved meanwhile. Then they can only be downloaded.

## The rules it keeps

1. **Every started round counts.** The first tap starts a round. Stopping early scores the open
   round as it stands, and the game stays on the board until the whole day is cleared.
2. **A missing answer is a loss,** for visitors and for the lab.
3. **The verdict uses the number of rounds that was fixed beforehand.** A game that stops early gets
   none. Odds during a game are labeled as a running figure.
4. **Beating three in four is never by itself called proof.** A score is "surprising" if the best
   ordinary strategy does as well at most 1 time in 20, and "very surprising" at 1 in 1,000. Both
   headlines end in "but not proof".
5. **Wins and losses total the rounds played.**

Beyond the brief:

- The host can correct the latest round until another round or game starts, unless the game was
  stopped. The corrected score decides the verdict. What was first entered is kept, and the verdict
  gives that score too. A round that's put back as first entered no longer counts as corrected.
- The Game screen offers a correction whenever it's allowed, and at no other time. At setup, and
  during a simulation, the offer says whose game it is. Taking it keeps what's typed for the next pair.
- Every corrected game's line on the board is marked, with its wins as first entered, even if it's
  unfinished or its score is the same. If any surprises wouldn't have been surprises as first entered,
  "The day so far" says how many.
- A game that's given up before its first tap leaves no trace, so it doesn't count as another game.
- The board marks every game that's over, stopped ones too, if it has a hint of signaling or its
  coins look unfair.
- A correction is refused if another tab has changed its game since the dialog opened. Clearing the
  day or stopping a challenge is refused if the games or challenges aren't as they were at the
  question. Changes that cancel out, such as a challenge that's stopped with no rounds and fixed again
  at the same length, aren't noticed.
- A paste doesn't ask first. When it replaces results, it says so and offers Undo for ten seconds, as
  removing them does. A first paste or a refused one offers none. If other results have been pasted
  since, in any tab, Undo leaves those and says so, even if their counts are the same. Using the same
  results twice running in one tab is one paste.
- The box is emptied once its results are used, and a refused paste stays there to be mended. A
  second press of "Use these results" is the same paste, and shows no refusal. Once the box or the
  results have changed, an empty box is refused.
- A silence is a tapped "No answer", or a paste's mark for no click. An answer that was never tapped
  in isn't one, though it's a loss too.
- A hint of signaling means that one player's colors or silences, on one face of their own coin,
  depend on the other's coin (Fisher's exact test). Colors are compared for both players and both
  faces. Silences are compared with colors in the rounds that have both coins, and only for a player
  and a face with at least one there. Every comparison allows for the number made, from four to
  eight, and speaks up at 1 in 20. The strongest is named, however small the chances are, and a color
  wins a tie. The card shows the counts of each.
- With no hint, it's "too few rounds to tell" until each comparison of colors has five on each side.
- The page also checks that no pair of coins came up too seldom. That allows for the four pairs, and
  speaks up at 1 in 20. Neither check allows for looking after every round, so until a game is
  finished their odds are a running figure too.
- A habit needs three colors given on each face of the coin, and one color at least four times in
  five. Anyone with a silence is "mostly", never "always", and their silences are counted under their
  habit, out of all the scored rounds or trials.
- A paste is refused whole if a line can't be read, if a pair of coins never appears, or if it has
  over a billion trials. Columns are read by position, and the answers must differ on heads–heads.
- A paste writes its answers one way: as colors, `+ -`, `+1 -1` or `1 0`. A mix is refused, since a
  stray dash or zero may mean no click.
- Only three kinds of line are passed over: a blank one, a note that starts with `#` and a space, and
  a first line that names all four columns, by the words below. **A heading inside a note is never
  read,** so the columns under it are taken by position, whatever it says.
- A heading must show its order: its first two names are both known as coins, or its next two are
  both known as answers. It's also refused if any name shows another order, of coins and answers or
  of the stations. So `x, y, a, b` is accepted, and `a, b, x, y` and `a, b, A, B` aren't.
  - A coin's name is `x` or `y`, or has coin, setting, basis, angle, input, question, choice or
    polarizer in it. The "coin" in "coincidence" and the "angle" in "entangled" aren't enough.
  - An answer's name has answer, outcome, result, output, color, colour or click in it, or else
    detector with no word for a coin.
  - A name that says only whose column it is shows nothing. That's `a`, `b`, or any other name with
    Alice, Bob, station or player in it, such as `alice_x`.
- A fifth heading is accepted only if the whole of it is `count`, `counts`, `n`, `trials`,
  `coincidences`, `coincidence count` or `coincidence counts`, in any letter case.

### Challenges

The five rules hold for a challenge too, and no challenge changes a game's score or verdict.

- A challenge is fixed only with no game in progress and no challenge running. Its length never
  changes.
- **It holds exactly the rounds started after it was fixed,** from every game, until it's full or
  stopped. No round is skipped or is in two. Each counts once it's scored. Simulations and lab trials
  never count. A game that crosses the end gives its first rounds, and carries on.
- While it runs, it shows the wins that would surprise, and its odds are a running figure. Once it's
  full, it gets a game's verdict. The Game screen shows its progress, and says that it's full for as
  long as the game that filled it is on show.
- Once winning every remaining round wouldn't be enough, it says "A surprise is out of reach" in
  place of the wins that it would take. It runs on, and a correction can bring it back in reach.
- Once it has the wins that would surprise, and while it still runs, it says "Enough wins, if it runs
  to the end" instead. That's no verdict, and a correction can take it back.
- Its rate stands beside three in four and the lab's, or perfect light's until there's a paste.
- A correction reaches the challenge that holds the round, even one that has ended. That challenge is
  marked, with its wins as first entered, even if its score is the same.
- Its pooled rounds are checked for signaling and unfair coins, as a game's are. Unless it's full, a
  hint is labeled as a running check. The rounds of a game that has a hint still count.
- With no game in progress, the host can stop it, after a question. It stays listed, with no verdict
  and no odds. One with no rounds leaves no trace, so the next takes its number.
- Challenges are numbered from 1, and none can be removed alone. Clearing the day says first that it
  removes them all, and is refused while one runs. Today has the latest at the top, and the earlier
  ones under the board, ten to a page.
- The download's last column has the number of the challenge that holds the round, open or scored.
- The crowd's screen shows the latest challenge, and how many came before. With none, it shows the
  day's totals, and no verdict. **It's the same whatever has been tapped into the open round,** and no
  tap or key there changes anything that's saved. It shows only what's saved, so it falls behind
  while storage is full.

### The band for the latest pair

- It's on the crowd's screen with or without a challenge, and is for the game that has the day's
  latest **scored** round. A round that's still open doesn't count, since no tap may change that
  screen. So a pair stays up until the next pair's first round is scored. Until the day has one, it
  says "Waiting for the first pair". Simulations never appear.
- It gives the names, the wins, the progress and the last five rounds, oldest first, as they now
  stand. Each has its number, its coins, its answers and its result, with the first player's on the
  left. A coin or an answer that's missing, or was never tapped in, is a dashed ring.
- **Its score, headline and marks agree with that game's line on the board.** A correction is marked
  at once. The headline and any marks for hints come when the game is over.
- With the band, all of the screen still fits 1280 by 720 without scrolling.

## Limits

- A color that's given without its coin is overlooked, so a player who said blue can "always" say red.
- "No answer" is enough to score a round. Without its coins, a signal can pass for unfair coins.
- A correction can't take back a tap, so once it fills in a blank, that round stays marked.
- The keys do nothing while "Rows per page" has the focus, or on a layout such as Russian.
- A paste with a space before a quoted cell is refused, as if its quotation marks didn't pair up.
- S comes from the win rate, so with uneven coins it isn't the sum of the four correlations.
- A browser that's killed soon after a paste can lose the lab's results, with no word of it.
- Doubts about the lab's results are only on Lab results. The crowd sees their rate with no mark.
- The crowd's screen gives no sign when it has fallen behind.
- The download doesn't say how long a challenge was meant to be, or whether it was stopped.
- The download has "missing" both for a silence and for an answer that was never tapped in.
- With forced colors, as in high-contrast mode, the red and blue lamps and the bars vanish.
- A heading that the page doesn't know is refused, with the advice to start it with `#` and a space.
  Following that advice leaves the heading unchecked.
- A rate is rounded to one decimal, so 4,499 of 4,500 shows as 100%.

## What's proved, and what's only tested

The rules in these lists are proved for every input. Their claims are in site/src/rules, unless
another file is named. Two gaps apply to all of them:

- **The screen is only tested.** The proofs cover the scores and findings, and not how they're drawn,
  or which button or key does what.
- **The odds are only tested.** The proofs take each chance as it's computed, in floating point, and
  cover what's concluded from it. So a hint's chance of exactly 1 in 20 could fall on either side.

**Rounds and games**

- A round with both coins and both answers is won just as the rule says. Any other round is lost.
- No fixed plan wins on more than three of the four pairs of coins, even one that stays silent.
- During a game, a tap sets one coin or answer, and scoring records the open round as it stands.
  Stopping records it too, and ends the game. None of these changes a game that's over.
- Only the latest round of the latest game can be corrected. The correction is accepted exactly when
  no other round has started, the game wasn't stopped, and it's still as the host saw it. It changes
  only that round, and keeps what was first entered.
- A game's names and length never change. No started round is taken back, or changed once the next
  has started.
- A game that's stopped before its first tap is dropped. Any other stays until the day is cleared,
  which can't be done during a game.
- A game's wins and losses total its scored rounds. Once it's over, that's every started round.

**Challenges**

- A challenge can be fixed exactly when no game is in progress and no challenge is running. It begins
  with the next round to start, and its length never changes.
- It can be stopped exactly when it's running, no game is in progress and the day is as the host saw
  it. It keeps its rounds, or is dropped if it has none. Fixing or stopping one changes no game.
- A round belongs to the challenge that was running when it started, if any, and to no other. That
  holds until the day is cleared, and a challenge that has a round stays until then too.
- A challenge's wins and losses are those of its scored rounds, as corrected. It has a verdict exactly
  when it's full, by a game's rule, so a stopped one has none.
- It counts as corrected exactly when one of its rounds does, and its wins as first entered are right.
- A surprise is out of reach exactly when even winning every remaining round wouldn't give one.
- A challenge has enough wins exactly when it has reached the lowest score that would surprise at its
  full length. That every higher score surprises too is only tested.

That the checks for signaling and unfair coins are given a challenge's own rounds is only tested. So
are the Game screen's news of a challenge, and the challenge's number in the download.

**The crowd's screen**

- It's given the latest challenge, if there is one. The day's totals, which it shows otherwise, are
  only tested.
- The band is given the latest game that has a scored round, with that game's own names, length,
  scored rounds, score and verdict.
- No tap in a round changes what the screen or its band is given.
- A game has a headline for the board and the band exactly when it's over. That's its verdict's
  headline, or "Stopped early, so no verdict" (views/outcome.stet).

The marks on the board and the band, and picking the band's five rounds, are only tested. So is the
rule that this screen takes no taps or keys.

**What's saved** (app.stet, desk.stet and bench.stet)

- The page saves in only five places: a change to the day, clearing it, a paste, removing the lab's
  results, and Undo. Each calls the proved rules. That it then saves their result, in the right
  place, is only tested.
- The day is cleared only after the host has said yes to "Clear all of today's games?", and a
  challenge is stopped only after a yes to "Stop this challenge early?".
- Clearing erases only the games and challenges that the host saw, and is refused while a challenge
  runs.

For a correction, a clearing or stopping a challenge, remembering what the host saw as the dialog
opened is only tested. These proofs also assume that Stet's experimental pages run as documented.

**The verdict and the cards**

- There's a verdict exactly when all the planned rounds are scored. A score above three in four is a
  surprise exactly when its chance is at most 1 in 20, and very surprising exactly when that's at
  most 1 in 1,000. The score that it "will take" is the lowest that surprises.
- A surprise rests on a correction exactly when its wins as first entered wouldn't have surprised.
  The count of those in "The day so far" is only tested.
- The headline for either kind of surprise ends in "but not proof" (views/outcome.stet).
- A game's counts for the strategy and signaling cards are right: the wins on each pair of coins, and
  each player's reds, blues and silences by their own coin and the far one.
- A habit needs three colors on each face of the coin, and one color at least four times in five.
  It's "always" only if the player was never silent and never broke it. For colors, this covers just
  the rounds in which their coin was tapped in: one that's given without a coin is overlooked.
- The check for signaling makes just the comparisons that "The rules it keeps" lists, and allows for
  their number. It gives a hint exactly when one has a chance of at most 1 in 20. It names the
  strongest hint about colors, or the strongest about silences, by the logarithms of their chances.
  Choosing between those two is only tested.
- The coins are called unfair exactly when the rarest pair's chance is at most 1 in 20. That pair is
  the one named, and its count is right. Rounds without both coins are left out.

**A paste**

- If a paste is accepted, each line is blank, a note, a trial, or a first line that names the
  columns, with one of the seven names for a count over any fifth. It has at most a billion trials,
  and all four pairs of coins.
- Its totals of trials and wins are exactly those of its lines, read as coin A, coin B, answer A,
  answer B and count. **That the lab meant its columns that way isn't proved.** Refusing a heading
  that doesn't show that order is only tested.
- Replacing or removing results gives an Undo that holds just those results, and a first paste gives
  none. Undo brings them back if there are now no results, or just the paste that replaced them.
  Otherwise it changes nothing. Telling apart two pastes with the same counts is only tested.

The rest of a paste is only tested: that a good one is accepted, how its cells and words are read,
the counts on the lab's strategy and signaling cards, refusing mixed answers, knowing the example,
and emptying the box.

**Only tested**

- The chances. The finding for every score of every game length is compared with exact arithmetic,
  and so is Fisher's test for up to 14 answers a side, and the hint for 3,000 random sets of rounds.
  For every length of a challenge, so are the scores on each side of 1 in 20 and 1 in 1,000.
- The day's totals, the download and the simulated pairs.
- That a save outlasts a reload and reaches a second tab, and what happens when storage is full.
- That the Game screen offers a correction just when it's allowed.
- Everything on the screen: which move a button or a key makes, the question before a stop, and that
  each figure is drawn in its place. Page tests read back the figures, the words and the charts, and
  compare random days with a plain record. The crowd's screen is measured at three projectors' sizes,
  with names of 20 wide letters and every mark. They don't check colors or the fixed explanations.

**Checked as the page runs**

- A typed length has to be from 4 to 500 rounds, or from 20 to 5,000 for a challenge.
- A saved day is read only if no game has more rounds than it planned, no stopped game has a round
  open, only the latest game is unfinished, and its challenges fit its rounds without overlapping.
  Otherwise the page says so, and starts afresh.

The page can't know about a round that the host never taps in, or a trial that the lab left out.

## The code

site/src/rules has the rules, with no vars or views. desk.stet, bench.stet and demo.stet hold the
day's games and challenges, the lab's results and a simulation, and site/src/views draws them.

It uses Stet's look, tabs, dialogs, toasts, shortcuts, icons, data table and pagination. It leaves out
uploads, since results are pasted and there's no server to send a file to, and tooltips, since a
host's tablet has no hover. Challenges are cards and not rows of a data table, since each has its own
chart of rates. The band's five rounds are tiles, since five rows wouldn't fit it and nobody sorts or
pages them. The charts are plain SVG and CSS, as this toolchain has no part for them.
