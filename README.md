# Bell Game Scoreboard

A scoreboard for a physics lab's open day. Two separated visitors each flip a coin and answer red
or blue. They win by matching, except on two heads, when they must differ. No ordinary strategy
averages more than three wins in four, but entangled light can win 85%.

It's a web page with no server, written in Stet. Stet's pages are experimental, and this one has
only been tried in Chromium.

    stet run --watch    # serves it at http://127.0.0.1:8080 (needs Node 22.15 or later)
    stet test           # runs the tests
    stet prove          # proves the claims
    stet release        # writes the site to site/dist

## Using it

- **Game.** Fix the number of rounds, from 4 to 500. For each round, tap in both coins and both
  answers, or press the keys shown on the buttons, and score it. The cards below show the race
  against three in four, how surprising the score is, the apparent strategy and any hint of
  signaling. With nobody to play, watch a simulated pair.
- **Lab results.** Paste a line for each trial, as `coin A, coin B, answer A, answer B`, with a count
  in a fifth column if you like. The lab is then drawn beside every pair. The built-in example is
  made up, and is labeled so.
- **Today.** This lists every game, and downloads every round as CSV.
- **Why 3 in 4?** Visitors can look for a plan that always wins.

Every tap is saved in the browser while it has room, and a second tab follows along. Tap in only one
tab at a time, since the browser can lose one of two saves that are made in the same instant.

A browser gives a site about 5 MB, which in Chromium holds some 50,000 rounds, less whatever else the
site keeps there. If storage is full or turned off, the page says so on every screen, and play goes
on. Rounds played since then are scored and can be downloaded, but **a reload or a closed tab loses
them.** Once there's room again, the next tap saves them all.

## The rules it keeps

1. **Every started round counts.** The first tap starts a round. Stopping early scores the open
   round as it stands, and the game stays on the board until the whole day is cleared.
2. **A missing answer is a loss,** for visitors and for the lab.
3. **The verdict uses the number of rounds that was fixed beforehand.** A game that stops early gets
   none. Odds during a game are labeled as a running figure.
4. **Beating three in four is never by itself called proof.** A score is "surprising" if the best
   ordinary strategy does as well at most 1 time in 20, and "very surprising" at 1 in 1,000. Both
   headlines end in "but not proof".
5. **Wins and losses total the rounds played.**

Where the brief was silent:

- The host can correct the latest round until another round or game starts, unless the game was
  stopped. What was first entered is kept, and the verdict gives that score too.
- A hint of signaling means that one player's answers, on one face of their own coin, depend on the
  other's coin (Fisher's exact test). The page also checks that no pair of coins came up too seldom.
  Each check allows for looking in four places, and speaks up at 1 in 20.
- A habit needs three answers on each face of the coin, and one color at least four times in five.
- A paste is refused whole if a line can't be read, if a pair of coins never appears, or if it has
  over a billion trials. Columns are read by position, and the answers must differ on heads–heads.
- Only three kinds of line are passed over: a blank one, a note that starts with `#` and a space, and
  a first line that names all four columns, by words such as coin, setting, answer and outcome, or
  as `x, y, a, b`.

## What's proved, and what's only tested

These are proved for every input, by the claims in site/src/rules:

- A round with both coins and both answers is won just as the rule says. Any other round is lost.
- No fixed plan wins on more than three of the four pairs of coins, even one that stays silent.
- No change to a game alters its planned length, lowers its count of started rounds, or loses what
  was first entered for a scored round. Short of clearing the day, no game with a started round is
  dropped, and the day can't be cleared during a game.
- A game's wins and losses total its scored rounds. Once it's over, that's every started round.
- There's a verdict exactly when all the planned rounds are scored. It's a surprise exactly when the
  score is above three in four and the computed chance is at most 1 in 20.
- The tally that the cards are drawn from has the same rounds and wins as the game.

These are only tested:

- The chances themselves, which are in floating point. The finding for every score of every game
  length is compared with exact arithmetic. The line between "surprising" and "very surprising" is
  covered by that test alone.
- Habits, the checks for signaling and unfair coins, reading a paste, and the download.
- Saving, and everything on the screen, including the words "but not proof". Page tests read back
  the figures and the drawings.

The page can't know about a round that the host never taps in, or a trial that the lab left out.

## The code

site/src/rules has the rules, with no vars or views. desk.stet, bench.stet and demo.stet hold the
day's games, the lab's results and a simulation, and site/src/views draws them.

It uses Stet's look, tabs, dialogs, toasts, shortcuts, icons and data table. It leaves out uploads,
since results are pasted and there's no server to send a file to, and tooltips, since a host's
tablet has no hover. The charts are plain SVG, as this toolchain has no part for them.
