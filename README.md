# Bell Game Scoreboard

This is a scoreboard for a physics lab's open day. Two separated visitors each flip a coin and
answer red or blue. They win by matching, except on two heads, when they must differ. No ordinary
strategy averages more than three wins in four, but entangled light can win 85%. A host taps in each
round, and the page compares the pair with that limit, with luck and with the lab's own results.

It's a web page with no server, written in Stet.

    stet run --watch    # serves it at http://127.0.0.1:8080 (needs Node 22.15 or later)
    stet test           # runs the tests
    stet prove          # proves the claims
    stet release        # writes the site to site/dist

## Try it

Open the page, type 4 in "Rounds", and press "Fix the rounds and start". For each row below, tap the
four buttons and then "Score the round", or just press the keys.

| Alice's coin | Bob's coin | Alice's answer | Bob's answer | Keys      | Result |
|--------------|------------|----------------|--------------|-----------|--------|
| Tails        | Tails      | Red            | Red          | w p a k g | Win    |
| Tails        | Heads      | Blue           | Blue         | w o s l g | Win    |
| Heads        | Tails      | Red            | Red          | q p a k g | Win    |
| Heads        | Heads      | Red            | Blue         | q o a l g | Win    |

The verdict is "Above three in four, but it could be luck", since the best ordinary strategy does as
well about 32 times in 100. The cards below it show the race against three in four, how surprising
the score is, the apparent strategy and any hint of signaling. "Next pair" goes back to setup, where
you can also watch a simulated pair.

Now open "Lab results", paste these lines, and press "Use these results".

    coin A, coin B, answer A, answer B
    T, T, red,  red
    T, H, blue, blue
    H, T, red,  red
    H, H, red,  blue
    H, H, blue, blue

The last trial matched on two heads, so the page says "The lab's light: 80%" and "It won 4 of 5
trials". From now on, it draws the lab beside every pair.

"Today" lists every game, and downloads every round as CSV. There you can fix a *challenge*, which
all the visitors play together, and open the crowd's screen (`?screen=crowd`) in a second tab of the
same browser, for a projector. "Why 3 in 4?" lets visitors look for a plan that always wins.

## The rules

These five always hold, for a game and for a challenge.

1. **Every started round counts.** The first tap starts a round. Stopping early scores the open
   round as it stands, and the game stays on the board until the whole day is cleared.
2. **A missing answer is a loss,** for visitors and for the lab.
3. **The verdict uses the number of rounds that was fixed beforehand.** A game that stops early gets
   none. Odds during a game are labeled as a running figure.
4. **Beating three in four is never by itself called proof.** A score is "surprising" if the best
   ordinary strategy does as well at most 1 time in 20, and "very surprising" at 1 in 1,000. Both
   headlines end in "but not proof".
5. **Wins and losses total the rounds played.**

### Games and the day

- A game has 4 to 500 rounds, and its names and length never change. One that's given up before its
  first tap leaves no trace.
- A tap sets one coin or answer. A round that lacks a coin is a loss too, and a round is final once
  the next has started.
- Stopping a started game, stopping a challenge and clearing the day each ask first. The last two
  are refused if the games or challenges have changed since the question.
- The day can't be cleared during a game or a running challenge. Clearing it removes the challenges
  too, and says so first.

### Corrections

- The host can correct the latest round until another round or game starts, unless the game was
  stopped. The Game screen offers this just when it's allowed. At setup and during a simulation, the
  offer says whose game it is, and taking it keeps what's typed for the next pair.
- A correction is refused if another tab has changed its game since the dialog opened.
- The corrected score decides the verdict, of the game and of any challenge that holds the round,
  even one that has ended.
- The verdict, the board, the band and the challenge all give the wins as first entered, even if the
  score is the same. The last three don't wait for the game to end. A round that's put back as first
  entered no longer counts as corrected.
- If any surprises wouldn't have been surprises as first entered, "The day so far" says how many.

### Habits and hints

- A *silence* is a tapped "No answer", or a paste's mark for no click. An answer that was never
  tapped in isn't one.
- A habit needs three colors on each face of the coin, and one color at least four times in five.
  It's "always" only if the player never broke it and was never silent, and otherwise it's "mostly".
  Silences are counted under the habit, out of all the scored rounds or trials.
- A hint of signaling means that one player's colors or silences, on one face of their own coin,
  depend on the other's coin, by Fisher's exact test. Colors are compared for both players and both
  faces. Silences are compared with colors in the rounds that have both coins, and only for a player
  and a face with at least one there. The card shows the counts of each comparison.
- Every comparison allows for the number made, from four to eight, and speaks up at 1 in 20. The
  strongest is named, however small the chances are, and a color wins a tie. With no hint, it's "too
  few rounds to tell" until each comparison of colors has five on each side.
- The coins look unfair if the rarest pair came up too seldom, in the rounds that have both coins.
  That allows for the four pairs, and speaks up at 1 in 20.
- Neither check allows for looking after every round, so each is labeled as running until a game is
  finished or a challenge is full. The board marks a game's hints once it's over, even if it was
  stopped. A challenge checks its pooled rounds, and those of a marked game still count.

### Challenges

- A challenge has 20 to 5,000 rounds, and its length never changes. It's fixed only with no game in
  progress and no challenge running.
- It holds exactly the rounds started after it was fixed, from every game, until it's full or
  stopped. Each counts once it's scored, and simulations and lab trials never do. A game that
  crosses the end gives its first rounds, and carries on. No challenge changes a game's score or
  verdict.
- While it runs, it shows the wins that would surprise. Once it has them, it says "Enough wins, if
  it runs to the end" instead, which is no verdict. Once winning every remaining round wouldn't be
  enough, it says "A surprise is out of reach", and runs on. A correction can take either back.
- Its rate stands beside three in four and the lab's, or perfect light's until there's a paste.
- The Game screen shows its progress, and says that it's full while the game that filled it is on
  show.
- With no game in progress, the host can stop it. It stays listed, with no verdict and no odds. One
  with no rounds leaves no trace, so the next takes its number.
- Challenges are numbered from 1, and none can be removed alone. Today has the latest at the top,
  and the earlier ones under the board, ten to a page. The download's last column has the number of
  the challenge that holds each round, open or scored.

### The crowd's screen

- It shows the latest challenge, and how many came before. With none, it shows the day's totals, and
  no verdict. All of it fits 1280 by 720 without scrolling.
- It's the same whatever has been tapped into the open round, and no tap or key there changes
  anything that's saved.
- A *band* along its bottom follows the game that has the day's latest scored round, and never a
  simulation. Until there is one, it says "Waiting for the first pair".
- The band gives the names, the wins, the progress and the last five rounds, oldest first, as they
  now stand. Each has its number, coins, answers and result, with the first player's on the left,
  and a dashed ring for anything that's missing or was never tapped in.
- The band's score, headline and marks agree with that game's line on the board. The headline comes
  when the game is over.

### Pasting the lab's results

- Each line gives coin A, coin B, answer A and answer B, and may add a count. Columns are read by
  position, and the answers must differ on heads–heads.
- Answers are written one way throughout: as colors, `+ -`, `+1 -1` or `1 0`. A mix is refused,
  since a stray dash or zero may mean no click.
- A paste is refused whole if a line can't be read, if a pair of coins never appears, or if it has
  over a billion trials. Only three kinds of line are passed over: a blank one, a note that starts
  with `#` and a space, and a heading, which is a first line that names all four columns.
- A heading must show its order: its first two names are both known as coins, or its next two are
  both known as answers. It's also refused if any name shows another order, of coins and answers or
  of the stations. So `x, y, a, b` is accepted, and `a, b, x, y` and `a, b, A, B` aren't.
  - A coin's name is `x` or `y`, or has coin, setting, basis, angle, input, question, choice or
    polarizer in it. The "coin" in "coincidence" and the "angle" in "entangled" aren't enough to
    show the right order, though they do show a wrong one.
  - An answer's name has answer, outcome, result, output, color, colour or click in it, or else
    detector with no word for a coin.
  - A name that says only whose column it is shows nothing. That's `a`, `b`, or any other name with
    Alice, Bob, station or player in it, such as `alice_x`.
  - A fifth name has to be just `count`, `counts`, `n`, `trials`, `coincidences`,
    `coincidence count` or `coincidence counts`, in any letter case.
- The box is emptied once its results are used, and a refused paste stays there to be mended.
- Using the same results twice running in one tab is one paste, and so is a second press on the
  emptied box. Once the box or the results have changed, an empty box is refused.
- A paste doesn't ask first. Replacing or removing results says so, and offers Undo for ten seconds.
  A first paste or a refused one offers none. If other results have been pasted since, in any tab,
  Undo leaves those and says so, even if their counts are the same.
- The built-in example is made up, and is labeled so.

### Saving

- Every tap is saved in the browser while it has room, and a second tab follows along.
- If storage is full or turned off, every screen says so, and play goes on. Rounds played since then
  are scored and can be downloaded, but **a reload or a closed tab loses them,** so the browser asks
  first. Once there's room again, the next tap in a game saves them all, unless another tab has
  saved meanwhile. Then they can only be downloaded.
- A saved day is read only if no game has more rounds than it planned, no stopped game has a round
  open, only the latest game is unfinished, and its challenges fit its rounds without overlapping.
  Otherwise the page says so, and starts afresh.

## Limits

**The browser**

- Stet's pages are experimental, and this one has only been tried in Chromium.
- The page is meant for one host's tab, the crowd's, and about 50,000 rounds. That's what Chromium's
  5 MB for a site holds, less whatever else the site keeps there.
- Tap in only one tab at a time, since the browser can lose one of two saves in the same instant.
- A browser that's killed soon after a paste can lose the lab's results, with no word of it.
- The crowd's screen shows only what's saved, so it falls behind while storage is full, with no
  sign.
- The keys do nothing while "Rows per page" has the focus, or on a layout such as Russian.
- With forced colors, as in high-contrast mode, the red and blue lamps and the bars vanish.

**Games and figures**

- The page can't know about a round that the host never taps in, or a trial that the lab left out.
- A color that's given without its coin is overlooked, so a player who said blue can "always" say
  red.
- "No answer" is enough to score a round. Without its coins, a signal can pass for unfair coins.
- A correction can't take back a tap, so once it fills in a blank, that round stays marked.
- A question doesn't notice changes that cancel out in another tab, such as a challenge that's
  stopped with no rounds and fixed again at the same length.
- Chances are in floating point, so a hint's chance of exactly 1 in 20 could fall on either side.
- A rate is rounded to one decimal, so 4,499 of 4,500 shows as 100%.
- The download doesn't say how long a challenge was meant to be, or whether it was stopped. It has
  "missing" both for a silence and for an answer that was never tapped in.

**The lab's results**

- The page can't be sure that the lab meant its columns in the order in which they're read.
- A heading that the page doesn't know is refused, with the advice to start it with `#` and a space.
  Following that advice leaves the heading unchecked, since a note is never read.
- A paste with a space before a quoted cell is refused, as if its quotation marks didn't pair up.
- The example is known only by its counts, so an edited example passes as the lab's own.
- S comes from the win rate, so with uneven coins it isn't the sum of the four correlations.
- Doubts about the results are only on Lab results. The crowd sees their rate with no mark.

## What's proved

These hold for every input. The proofs take each chance as it's computed, and cover what's concluded
from it. They assume that Stet's pages run as documented.

- **Games.** Each round is won or lost by the rule, and no fixed plan wins on more than three of the
  four pairs of coins. A tap, scoring and stopping do just what the rules say. No started round is
  lost until the day is cleared, and a game's totals and the day's are those of their scored rounds.
- **Verdicts.** A game or a challenge has one exactly when all its planned rounds are scored, by the
  thresholds above, and a surprise's headline ends in "but not proof". The score that it "will take"
  is the lowest that surprises. A game has a headline exactly when it's over. That's its verdict's,
  or "Stopped early, so no verdict".
- **Corrections.** One is accepted exactly when the rules allow it, and changes only its round. The
  wins as first entered are right, and so is whether a game or a challenge counts as corrected, and
  whether a game's surprise rests on that.
- **Habits and hints.** A game's counts for these cards are right. The rules above decide each
  habit, which comparisons are made, and whether there's a hint of signaling or of unfair coins. No
  hint of the same kind, colors or silences, is stronger than the one that's named.
- **Challenges.** One is fixed or stopped exactly when the rules allow it, which changes no game. It
  holds and scores just its own rounds, and no round is in two. While it runs, it has enough wins or
  is out of reach just as the rules say.
- **The crowd's screen.** It's given the latest challenge, if there is one, and the latest game with
  a scored round. No tap in a round changes what it's given.
- **Pastes.** An accepted one has no unreadable line, only a count's name over any fifth column, all
  four pairs of coins and at most a billion trials. Its trials and wins total those of its lines.
  Undo holds just the results that were lost, and brings them back only if there are now none, or
  just the paste that replaced them.
- **Saving.** Only a change to the day, clearing it, a paste, removing results and Undo save
  anything, and each calls the proved rules. Clearing the day or stopping a challenge needs a yes to
  its question, and a day that's still as the host saw it.

A typed length and a saved day are checked as the page runs.

## What's only tested

- **The chances.** The finding for every score of every game length is compared with exact
  arithmetic. So are the scores beside both thresholds for every length of a challenge, Fisher's
  test for up to 14 answers a side, and the hint for 3,000 random sets of rounds. Tests also cover
  choosing between a color and a silence, and that every score above a surprising one surprises too.
- **The screens.** Tests read back the figures, words, marks and charts, press the buttons and keys,
  and compare random days with a record on paper. That covers the words of a challenge's headline,
  that its checks are given its own rounds, picking the band's five rounds, when a correction is
  offered, the question before stopping a game, and that the crowd's screen takes no taps or keys.
  That screen is measured at three projectors' sizes, with the widest names and every mark. Colors
  and the fixed explanations aren't tested.
- **The rest of a paste.** Tests cover accepting a good one, its cells, a heading's order, mixed
  answers, the counts on the lab's cards, knowing the example, emptying the box, a second press, and
  telling apart two pastes with the same counts.
- **The rest of saving.** Tests cover saving the rules' result in the right place, reloads, second
  tabs, full storage, and remembering what the host saw as a dialog opened.
- **The rest of the day.** Tests cover the download, the simulated pairs, the Game screen's news of
  a challenge, and the counts of surprises in "The day so far".

## The code

site/src/rules has the rules and most of the claims, with no vars or views. In site/src, desk.stet
holds the day, bench.stet the lab's results and the paste box, and demo.stet a simulation. The files
in site/src/views draw them. The page tests are in site/src, with a file for each subject, such as
corrections.tests, and they share the steps in host.tests.

The page uses Stet's look, tabs, dialogs, toasts, shortcuts, icons, data table and pagination. It
leaves out uploads, since results are pasted and there's no server to send a file to, and tooltips,
since a host's tablet has no hover. Challenges are cards and not rows of a data table, since each
has its own chart of rates. The band's five rounds are tiles, since five rows wouldn't fit it and
nobody sorts or pages them. The charts are plain SVG and CSS, as this toolchain has no part for
them.
