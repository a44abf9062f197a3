title "Mouse and the Storm"
rate 48000
channels 2
room -45

# What the audience should be spared
limit loudness -18
limit sound-jump 12
limit brightness 900
limit light-jump 40

# How far a cue may be changed
allow sound-cut 9
allow sound-fade 3
allow light-cut 50
allow light-fade 4

lamp wash 700 preset 30
lamp sun 600
lamp flash 1200
lamp aisle 20 preset 50 safety

0:00    scene 1 "The meadow"
0:00    sound S1 music.raw level -4 fade 4 "Gentle music"
0:01    light L1 wash=70 fade 3 "Morning comes"
0:08    sound S2 bell.raw "Mouse rings the doorbell"

0:15    scene 2 "The storm"
0:15    light L2 wash=20 aisle=100 "Clouds cover the sun"
0:16    sound S3 rain.raw fade 2 "Rain"
0:22    light L3 flash=100 "Lightning"
0:22.3  light L4 flash=0 "Lightning"
0:24    sound S4 thunder.raw "Thunder"

0:36    scene 3 "The rainbow"
0:36    light L5 wash=90 sun=80 aisle=50 fade 1 "The sun comes out"
0:37    sound S5 music.raw fade 4 "Gentle music"
0:43    level V1 S5 -18 fade 1 "The music drops while Mouse speaks"
0:48    level V2 S5 0 "The music swells"
0:51    stop X1 S5 fade 3 "The music fades away"
0:56    light L6 wash=0 sun=0 "The lights go down"
1:00    end
