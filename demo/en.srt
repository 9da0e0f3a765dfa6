1
00:00:01,000 --> 00:00:03,500
Did you get my message?

2
00:00:03,200 --> 00:00:06,000
<i>Meet me at the light
house at nine.</i>

3
00:00:07,000 --> 00:00:07,400
Why?

4
00:00:08,000 --> 00:00:10,000
The lamp has gone out.
