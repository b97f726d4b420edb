# Reviews

## 2027-01-09, of c8563ef

I read the rules and the views, and played the built site in Chromium with real clicks, touches and
keys. These went right: double presses at seven screen sizes, keys in a dialog, odd lengths and
names, 39 and 40 losses in a challenge of 200, and 300 rounds while the crowd's tab reloaded 99 times.
So did a full storage, the day after a killed browser, a day of 48,000 rounds (a tenth of a second a
key), and 288 mixes of names, marks and challenges at 1280 by 720. I tried some 30 pastes. I found
no wrong score or verdict for a game or a challenge, and no lost round.

### Bugs, worst first

**1. A fifth column that isn't a count is read as one.** Paste these five trials:

    coin A,coin B,answer A,answer B,coincidence time
    T,T,red,red,1001
    T,H,blue,blue,1002
    H,T,red,red,1003
    H,H,red,blue,1004
    T,T,red,blue,1005

It should be refused, as it is with the heading `time`: "the fifth column has to be headed “count”".
These are 4 wins in 5, which is no evidence of anything. The page says "It won 4,010 of 5,015 trials"
and "less than 1 time in a billion", and the crowd's screen shows that score as the lab's. It warns
of signaling and unfair coins, but says nothing of the column. `event counter` does the same.

**2. A heading that puts the answers before the coins can be accepted.** Write the built-in example
with 1 for heads and red, and 0 for tails and blue. Move the two answers to the front, so that its
first line is `1,1,0,0,1041`, and head it:

    Alice click,Bob click,Alice polarizer,Bob polarizer,count

It should be refused, since README.md says that "a heading that shows the columns in another order
is refused", and polarizers and clicks are the page's own words for coins and answers. The page
accepts it. The 83.1% becomes "The lab's light: 58.4%", on the crowd's screen too, and the lab is
accused of signaling and unfair coins. `alice_a,bob_b,alice_x,bob_y,count` does the same.

**3. "Next pair" ends the chance to correct.** Finish a 4-round game with a wrong tap in round 4, and
press "Next pair". README.md allows a correction "until another round or game starts", and neither
has. But no screen offers one, not even that game's page on Today, while the band still shows the
wrong round. Only a reload brings back "Correct round 4".

**4. A player who said blue "always says red".** In a 7-round game, both say red on three rounds of
heads–tails and three of tails–tails. In the last, tap only Alice's Blue and Bob's No answer, and
score it. Alice shouldn't be "always", which README.md kept for a player who "never gave the other
color". The card says "Alice always says red", though "Every round" shows her blue.

### For the owner to decide

I saw each of these. They may be deliberate, but could mislead someone or lose their work.

- **Should a round be scored without its coins?** "No answer" alone is enough to score one. Play
  tails–tails, tails–heads, heads–tails and heads–heads ten times over, all red, but with Alice silent
  on heads–heads. With every coin tapped in, the band says "A hint of signaling". If the host taps
  only her "No answer" in those rounds, there's no such hint, and it says "The coins look unfair".
- **Should doubts about the lab reach the crowd?** Its hints, and the warning that it beats even
  perfect light, are only on Lab results. The crowd's screen gives its rate with no mark.
- **Should a heading in a note be checked?** The paste of bug 2 is misread in the same way under
  `# answer A,answer B,coin A,coin B,count`, which is how NumPy writes a heading.
- **Should S be given when the coins are uneven?** It's worked out from the win rate. Paste `red,red`
  235 times on heads–heads and 255 times on each other pair. The page gives S = 2.12 against a limit
  of 2, with no caution, where a physicist's sum of the four correlations is exactly 2.
- **Should the lab's results outlast a crash?** When the browser was killed a few seconds after a
  paste, every round came back, but the paste was gone, with no word of it.
- **Should the crowd's screen say when it's behind?** With storage full, the host is warned, but the
  band stayed at "1 of 8 rounds" after three, with no sign that it was stale.

## 2027-01-09, of 9e4cc00

This second review looked where the first didn't, in the built site in Chromium. The code is the
same, so the first's four bugs are still open. These went right:

- **The odds, as the browser computes them.** The wins that it "will take" matched exact arithmetic
  for every length of a game and of a challenge. So did the score and both hints of 400 random pastes.
- **Saving.** I killed the browser after clearing the day, and twice in a game. I also tried Back, a
  frozen crowd's tab, storage turned off, storage full with three tabs, and plain HTTP by a host name.
- **Pastes.** I tried some 45 odd ones, a billion trials, and 500,000 lines, which take about ten
  seconds to show in the box and one to read.
- **The rest.** I tried Caps Lock and Ctrl, names with formulas, quotes or Hebrew in the download,
  sorting and paging 130 games, and all four simulations during a challenge. The fullest crowd's
  screen that I made fit 14 of 15 sizes, and scrolled only at 800 by 600.

I found no wrong score or verdict for a game or a challenge. Scoring in two tabs in the same instant
lost rounds, as README.md warns.

### Bugs, worst first

**5. A hint of signaling can name the wrong station.** Paste these 10,000 trials:

    T,T,red,red,2500
    T,H,red,red,2500
    H,T,red,red,2500
    H,H,red,blue,1500
    H,H,blue,blue,1000

It should name Station B, since README.md says that "the strongest is named". On heads, B's answer
follows A's coin every time, with 0 reds of 2,500 against 2,500 of 2,500. A's gap is only 1,500
against 2,500. But the summary and the card both say that "Station A's answers follow Station B's
coin", so the lab is pointed at its weaker leak. With a tenth of each count, they rightly name B.
README.md's part on proofs leaves this case out, but its rule makes no exception.

**6. A refused paste is given a false reason.** The line `"H", "H", "r", "b"` is refused with "its
quotation marks don't pair up", though they do. It should be read, as `"H","H","r","b"` and
`H, H, r, b` are, or else be refused for the spaces.

### For the owner to decide

I saw each of these too.

- **Should the paste box be emptied once it's used?** Under "Paste other results", it still holds the
  last ones, so a new paste can join them. Use 100 trials that end in a line break, click in the box,
  and paste them again. The page has 200, and says that the earlier results "were replaced". Add
  100 real trials at 75% under the example, and the crowd sees "The lab's light" at 83% of 10,100,
  with no word that 10,000 are made up.
- **Should the download say how long a challenge was meant to be?** Win a 20-round game in a challenge
  of 20, which is "Surprising, but not proof". Do the same in a challenge of 200 and stop it, which
  gets no verdict. The two downloads are identical, and they're all that's left once the day is
  cleared. They also write "missing" both for a silence and for an answer that was never tapped in.
- **Should a challenge still say "It will take 161 wins to surprise" when it has 170?** It does until
  it's full, on the crowd's screen too, where that can read as 161 more.
- **Should a correction be able to take back a tap?** Score tails, tails and Alice's "No answer",
  with Bob's answer left alone. Correct it by tapping his Red. That round can now never be "put back
  as first entered". The nearest is his "No answer", which keeps the mark and gives him a silence.
- **Should the keys work after a change to "Rows per page"?** While that list has the focus, a whole
  round of keys is ignored without a word. They're ignored on a Russian keyboard layout too.
- **Should the answers show in high-contrast mode?** With forced colors, the band's red and blue
  lamps vanish, and so do the bars. Only a missing answer is drawn.
- **Should a chance of exactly 1 in 20 always be a hint?** README.md names this gap. The paste
  `T,T,r,r,5`, `T,H,r,r,5`, `H,T,r,r,159`, `H,H,b,r,1` has that chance, and gets no hint.
