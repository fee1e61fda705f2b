# Peas in 400 g cans. A healthy filler's weights are normal, with a standard deviation of 2 g.
# The drift to catch is a filler that runs 2 g light.

band low3:   below 394  healthy  0.135%  drifting  2.275%
band low2:   below 396  healthy  2.140%  drifting 13.591%
band low1:   below 398  healthy 13.591%  drifting 34.134%
band low0:   below 400  healthy 34.134%  drifting 34.134%
band high0:  up to 402  healthy 34.134%  drifting 13.591%
band high1:  up to 404  healthy 13.591%  drifting  2.140%
band high2:  up to 406  healthy  2.140%  drifting  0.132%
band high3:  heavier    healthy  0.135%  drifting  0.003%

rule one_out:     1 of 1 in low3 high3
rule two_low:     2 of 3 in low3 low2
rule two_high:    2 of 3 in high2 high3
rule four_low:    4 of 5 in low3 low2 low1
rule four_high:   4 of 5 in high1 high2 high3
rule eight_low:   8 in a row in low3 low2 low1 low0
rule eight_high:  8 in a row in high0 high1 high2 high3

set limits_only:   one_out
set two_of_three:  one_out two_low two_high
set four_of_five:  one_out four_low four_high
set long_runs:     one_out eight_low eight_high
set everything:    one_out two_low two_high four_low four_high eight_low eight_high

limit 200  # A healthy filler has to average at least this many readings until a stop.
