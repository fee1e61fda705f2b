# Beans in 400 g cans, on a scale that shows whole grams.

healthy:      mean 400  spread 2
drift light:  mean 398  spread 2
drift jam:    mean 396  spread 2  share 3  # This happens three times as often.
scale 1

band tiny:  below 395
band low:   below 398
band fine:  up to 405
band high:  heavier

rule one_out:    1 of 1 in tiny high
rule two_low:    2 of 3 in tiny low
rule three_low:  3 in a row in tiny low

set limits_only:   one_out
set two_of_three:  one_out two_low
set three_in_row:  one_out three_low

limit 100
