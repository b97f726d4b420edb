# Reviews

## 2027-01-09, of c8563ef

I read the rules and the views, and played the built site in Chromium with real clicks, touches and
keys. These went right: double presses at seven screen sizes, keys in a dialog, odd lengths and
names, 39 and 40 losses in a challenge of 200, and 300 rounds while the crowd's tab reloaded 99 times.
So did a full storage, the day after a killed browser, a day of 48,000 rounds (a tenth of a second a
key), and 288 mixes of names, marks and challenges at 1280 by 720. I tried some 30 pastes. I found
no wrong score or verdict for a game or a challenge, and no lost round.

### Bugs, worst first

**1. A fifth column that isn't a count is read as one.** Paste these five trials:

    coin A,coin B,answer A,answer B,coincidence time
    T,T,red,red,1001
    T,H,blue,blue,1002
    H,T,red,red,1003
    H,H,red,blue,1004
    T,T,red,blue,1005

It should be refused, as it is with the heading `time`: "the fifth column has to be headed “count”".
These are 4 wins in 5, which is no evidence of anything. The page says "It won 4,010 of 5,015 trials"
and "less than 1 time in a billion", and the crowd's screen shows that score as the lab's. It warns
of signaling and unfair coins, but says nothing of the column. `event counter` does the same.

**2. A heading that puts the answers before the coins can be accepted.** Write the built-in example
with 1 for heads and red, and 0 for tails and blue. Move the two answers to the front, so that its
first line is `1,1,0,0,1041`, and head it:

    Alice click,Bob click,Alice polarizer,Bob polarizer,count

It should be refused, since README.md says that "a heading that shows the columns in another order
is refused", and polarizers and clicks are the page's own words for coins and answers. The page
accepts it. The 83.1% becomes "The lab's light: 58.4%", on the crowd's screen too, and the lab is
accused of signaling and unfair coins. `alice_a,bob_b,alice_x,bob_y,count` does the same.

**3. "Next pair" ends the chance to correct.** Finish a 4-round game with a wrong tap in round 4, and
press "Next pair". README.md allows a correction "until another round or game starts", and neither
has. But no screen offers one, not even that game's page on Today, while the band still shows the
wrong round. Only a reload brings back "Correct round 4".

**4. A player who said blue "always says red".** In a 7-round game, both say red on three rounds of
heads–tails and three of tails–tails. In the last, tap only Alice's Blue and Bob's No answer, and
score it. Alice shouldn't be "always", which README.md kept for a player who "never gave the other
color". The card says "Alice always says red", though "Every round" shows her blue.

### For the owner to decide

I saw each of these. They may be deliberate, but could mislead someone or lose their work.

- **Should a round be scored without its coins?** "No answer" alone is enough to score one. Play
  tails–tails, tails–heads, heads–tails and heads–heads ten times over, all red, but with Alice silent
  on heads–heads. With every coin tapped in, the band says "A hint of signaling". If the host taps
  only her "No answer" in those rounds, there's no such hint, and it says "The coins look unfair".
- **Should doubts about the lab reach the crowd?** Its hints, and the warning that it beats even
  perfect light, are only on Lab results. The crowd's screen gives its rate with no mark.
- **Should a heading in a note be checked?** The paste of bug 2 is misread in the same way under
  `# answer A,answer B,coin A,coin B,count`, which is how NumPy writes a heading.
- **Should S be given when the coins are uneven?** It's worked out from the win rate. Paste `red,red`
  235 times on heads–heads and 255 times on each other pair. The page gives S = 2.12 against a limit
  of 2, with no caution, where a physicist's sum of the four correlations is exactly 2.
- **Should the lab's results outlast a crash?** When the browser was killed a few seconds after a
  paste, every round came back, but the paste was gone, with no word of it.
- **Should the crowd's screen say when it's behind?** With storage full, the host is warned, but the
  band stayed at "1 of 8 rounds" after three, with no sign that it was stale.
