voter,entry,time,fun,art,theme
quinn,Lantern Keeper,2027-01-03T18:02:00Z,5,5,5
arlo,Night Bus,2027-01-03T18:33:00Z,5,5,5
dev,Tiny Tidepool,2027-01-03T18:39:00Z,5,5,5
sol,One More Floor,2027-01-03T18:51:00Z,5,5,5
lena,Gravity Soup,2027-01-03T19:07:00Z,5,1,2
vik,Moth & Flame,2027-01-03T19:13:00Z,5,3,4
uma,Screaming Goose Simulator,2027-01-03T19:28:00Z,1,3,2
yara,Moth & Flame,2027-01-03T19:36:00Z,2,1,
milo,Screaming Goose Simulator,2027-01-03T19:38:00Z,2,3,
yara,Moth & Flame,2027-01-03T19:46:00Z,4,5,
milo,Screaming Goose Simulator,2027-01-03T19:48:00Z,5,1,2
rae,One More Floor,2027-01-03T20:01:00Z,4,5,
max,Moth & Flame,2027-01-03T20:04:00Z,4,3,3
rae,Gravity Soup,2027-01-03T20:14:00Z,4,3,
kit,Moth & Flame,2027-01-03T20:19:00Z,4,3,4
quinn,Moth & Flame,2027-01-03T20:35:00Z,4,4,5
theo,Gravity Soup,2027-01-03T20:42:00Z,4,1,3
bea,Gravity Soup,2027-01-03T20:51:00Z,4,2,3
vera,One More Floor,2027-01-03T20:54:00Z,4,3,4
bea,Last Light Laundromat,2027-01-03T21:01:00Z,4,5,5
pia,One More Floor,2027-01-03T21:04:00Z,4,3,2
omar,Gravity Soup,2027-01-03T21:05:00Z,2,2,
eli,One More Floor,2027-01-03T21:16:00Z,1,4,2
yara,Screaming Goose Simulator,2027-01-03T21:18:00Z,4,2,
omar,Moth & Flame,2027-01-03T21:34:00Z,5,,4
cam,untitled_final_v2,2027-01-03T21:34:00Z,3,1,3
yara,Screaming Goose Simulator,2027-01-03T21:40:00Z,2,2,3
jo,Dim Sum Dungeon,2027-01-03T21:50:00Z,2,3,
nia,Café of Lost Things,2027-01-03T22:10:00Z,3,4,5
wes,One More Floor,2027-01-03T22:13:00Z,3,3,
una,Moth & Flame,2027-01-03T22:15:00Z,5,4,5
dax,Moth & Flame,2027-01-03T22:16:00Z,3,4,4
wes,Screaming Goose Simulator,2027-01-03T22:26:00Z,5,2,2
cora,untitled_final_v2,2027-01-03T22:28:00Z,1,1,2
xia,Café of Lost Things,2027-01-03T22:30:00Z,3,,4
cleo,Screaming Goose Simulator,2027-01-03T22:39:00Z,4,2,3
ben,Tiny Tidepool,2027-01-03T22:41:00Z,5,5,4
pia,untitled_final_v2,2027-01-03T22:43:00Z,2,,2
hal,Moth & Flame,2027-01-03T22:51:00Z,4,4,4
cora,Dim Sum Dungeon,2027-01-03T22:51:00Z,2,2,2
finn,Lantern Keeper,2027-01-03T22:53:00Z,3,3,4
eli,Gravity Soup,2027-01-03T22:54:00Z,3,3,
xia,One More Floor,2027-01-03T22:57:00Z,2,3,
emil,Last Light Laundromat,2027-01-03T23:01:00Z,4,5,3
gil,Screaming Goose Simulator,2027-01-03T23:02:00Z,2,2,
wren,Last Light Laundromat,2027-01-03T23:05:00Z,5,3,3
milo,untitled_final_v2,2027-01-03T23:05:00Z,2,3,3
cleo,untitled_final_v2,2027-01-03T23:11:00Z,2,5,
dara,Last Light Laundromat,2027-01-03T23:23:00Z,5,4,3
oz,Gravity Soup,2027-01-03T23:26:00Z,4,3,3
hugo,Dim Sum Dungeon,2027-01-03T23:46:00Z,3,4,2
gil,Moth & Flame,2027-01-03T23:47:00Z,5,3,4
quinn,Last Light Laundromat,2027-01-03T23:47:00Z,2,5,4
cleo,untitled_final_v2,2027-01-03T23:48:00Z,1,2,1
ada,Last Light Laundromat,2027-01-03T23:54:00Z,3,5,2
finn,Last Light Laundromat,2027-01-03T23:59:00Z,3,3,2
milo,Gravity Soup,2027-01-04T00:03:00Z,3,,3
isla,Dim Sum Dungeon,2027-01-04T00:05:00Z,3,5,
wren,Gravity Soup,2027-01-04T00:08:00Z,4,3,2
hal,Last Light Laundromat,2027-01-04T00:12:00Z,2,2,
arlo,Last Light Laundromat,2027-01-04T00:14:00Z,4,3,3
gwen,untitled_final_v2,2027-01-04T00:16:00Z,1,,1
vera,untitled_final_v2,2027-01-04T00:19:00Z,3,2,2
sana,Screaming Goose Simulator,2027-01-04T00:20:00Z,1,1,2
finn,Shadow Tax Return,2027-01-04T00:20:00Z,2,3,4
bea,Moth & Flame,2027-01-04T00:24:00Z,5,5,4
gus,Moth & Flame,2027-01-04T00:27:00Z,5,5,3
ada,Dim Sum Dungeon,2027-01-04T00:41:00Z,2,,1
arlo,Screaming Goose Simulator,2027-01-04T01:00:00Z,1,1,2
hana,Screaming Goose Simulator,2027-01-04T01:03:00Z,1,2,
hal,Last Light Laundromat,2027-01-04T01:05:00Z,4,5,1
esme,Moth & Flame,2027-01-04T01:06:00Z,2,3,5
dev,Gravity Soup,2027-01-04T01:08:00Z,3,2,3
lena,Moth & Flame,2027-01-04T01:11:00Z,5,4,
abe,Moth & Flame,2027-01-04T01:12:00Z,5,3,3
fern,Last Light Laundromat,2027-01-04T01:18:00Z,4,5,3
uma,untitled_final_v2,2027-01-04T01:21:00Z,1,2,2
ben,Lantern Keeper,2027-01-04T01:25:00Z,2,4,4
iris,Screaming Goose Simulator,2027-01-04T01:26:00Z,2,2,3
hana,Moth & Flame,2027-01-04T01:38:00Z,5,4,5
iris,One More Floor,2027-01-04T01:43:00Z,2,4,4
tam,Moth & Flame,2027-01-04T01:45:00Z,4,5,4
ada,Gravity Soup,2027-01-04T01:45:00Z,4,3,2
theo,Moth & Flame,2027-01-04T01:46:00Z,5,4,5
jo,Screaming Goose Simulator,2027-01-04T01:51:00Z,4,2,4
cleo,Café of Lost Things,2027-01-04T01:58:00Z,1,,5
zed,Café of Lost Things,2027-01-04T01:59:00Z,3,5,5
isla,Screaming Goose Simulator,2027-01-04T01:59:00Z,1,4,2
emil,One More Floor,2027-01-04T02:00:00Z,3,3,4
gwen,Gravity Soup,2027-01-04T02:02:00Z,3,1,2
xia,Moth & Flame,2027-01-04T02:06:00Z,4,4,4
cora,One More Floor,2027-01-04T02:07:00Z,2,2,
oz,Dim Sum Dungeon,2027-01-04T02:13:00Z,2,3,2
dara,untitled_final_v2,2027-01-04T02:22:00Z,1,1,
zed,Last Light Laundromat,2027-01-04T02:32:00Z,4,5,1
yuri,Moth & Flame,2027-01-04T02:38:00Z,5,4,5
ivo,Gravity Soup,2027-01-04T03:02:00Z,4,5,
fay,Gravity Soup,2027-01-04T03:09:00Z,3,4,1
esme,Screaming Goose Simulator,2027-01-04T03:38:00Z,4,1,3
kai,One More Floor,2027-01-04T03:38:00Z,2,4,3
bo,Gravity Soup,2027-01-04T03:39:00Z,4,2,
quinn,Screaming Goose Simulator,2027-01-04T03:48:00Z,2,2,2
sol,Moth & Flame,2027-01-04T03:51:00Z,5,4,4
pax,Screaming Goose Simulator,2027-01-04T04:01:00Z,1,2,2
oz,untitled_final_v2,2027-01-04T04:02:00Z,1,3,2
pia,Gravity Soup,2027-01-04T04:05:00Z,5,4,4
yara,Shadow Tax Return,2027-01-04T04:07:00Z,3,2,4
hal,Screaming Goose Simulator,2027-01-04T04:10:00Z,1,1,2
ivo,Screaming Goose Simulator,2027-01-04T04:13:00Z,1,4,3
pia,Last Light Laundromat,2027-01-04T04:22:00Z,5,4,3
jun,Moth & Flame,2027-01-04T04:26:00Z,5,5,4
dara,Moth & Flame,2027-01-04T04:33:00Z,3,5,4
esme,Café of Lost Things,2027-01-04T04:42:00Z,4,5,4
uma,Dim Sum Dungeon,2027-01-04T04:45:00Z,1,3,
sana,Café of Lost Things,2027-01-04T05:18:00Z,4,5,
hugo,Last Light Laundromat,2027-01-04T05:22:00Z,5,5,3
uma,Last Light Laundromat,2027-01-04T05:24:00Z,3,4,
fern,Café of Lost Things,2027-01-04T05:31:00Z,3,5,5
luz,Screaming Goose Simulator,2027-01-04T05:35:00Z,5,1,3
kit,Last Light Laundromat,2027-01-04T05:36:00Z,5,4,
wes,Gravity Soup,2027-01-04T05:36:00Z,3,3,2
dev,Café of Lost Things,2027-01-04T05:39:00Z,3,3,4
noor,Moth & Flame,2027-01-04T05:48:00Z,4,,
hana,Gravity Soup,2027-01-04T05:50:00Z,3,,2
zed,Dim Sum Dungeon,2027-01-04T05:55:00Z,3,4,2
remy,Moth & Flame,2027-01-04T05:56:00Z,5,,4
bea,Lantern Keeper,2027-01-04T05:57:00Z,4,3,5
hal,Gravity Soup,2027-01-04T06:05:00Z,3,3,3
remy,Screaming Goose Simulator,2027-01-04T06:05:00Z,1,3,3
theo,Last Light Laundromat,2027-01-04T06:09:00Z,4,3,4
fern,Screaming Goose Simulator,2027-01-04T06:15:00Z,5,1,
kai,Gravity Soup,2027-01-04T06:20:00Z,4,1,4
eli,Screaming Goose Simulator,2027-01-04T06:23:00Z,1,1,2
kit,Tiny Tidepool,2027-01-04T06:38:00Z,5,2,2
wren,Moth & Flame,2027-01-04T06:39:00Z,4,5,4
fern,Gravity Soup,2027-01-04T06:40:00Z,3,3,4
cora,Moth & Flame,2027-01-04T06:43:00Z,4,4,
milo,Last Light Laundromat,2027-01-04T06:44:00Z,4,5,
cleo,Dim Sum Dungeon,2027-01-04T06:45:00Z,2,4,2
wren,One More Floor,2027-01-04T06:48:00Z,3,2,
ben,Screaming Goose Simulator,2027-01-04T06:52:00Z,3,2,
sol,Last Light Laundromat,2027-01-04T06:57:00Z,5,4,4
ivo,Moth & Flame,2027-01-04T07:08:00Z,5,5,5
wren,Lantern Keeper,2027-01-04T07:11:00Z,4,3,
uma,Moth & Flame,2027-01-04T07:12:00Z,5,4,3
bea,Café of Lost Things,2027-01-04T07:19:00Z,3,4,5
ben,Screaming Goose Simulator,2027-01-04T07:26:00Z,5,3,1
milo,Last Light Laundromat,2027-01-04T07:28:00Z,3,3,2
cam,One More Floor,2027-01-04T07:31:00Z,1,4,3
sol,Gravity Soup,2027-01-04T07:35:00Z,4,2,4
zoe,Dim Sum Dungeon,2027-01-04T07:35:00Z,3,4,
dev,Screaming Goose Simulator,2027-01-04T07:36:00Z,5,2,3
pia,Moth & Flame,2027-01-04T07:38:00Z,5,4,4
yara,untitled_final_v2,2027-01-04T07:38:00Z,3,2,4
dara,One More Floor,2027-01-04T07:39:00Z,3,3,3
isla,Café of Lost Things,2027-01-04T07:44:00Z,3,4,5
isla,Moth & Flame,2027-01-04T07:49:00Z,5,4,
isla,Moth & Flame,2027-01-04T07:52:00Z,4,4,4
yara,Dim Sum Dungeon,2027-01-04T07:53:00Z,2,4,1
pax,Café of Lost Things,2027-01-04T08:00:00Z,4,4,5
remy,Gravity Soup,2027-01-04T08:01:00Z,5,3,
noor,Café of Lost Things,2027-01-04T08:07:00Z,5,4,5
zed,Screaming Goose Simulator,2027-01-04T08:11:00Z,1,,4
hana,Shadow Tax Return,2027-01-04T08:18:00Z,1,4,5
zed,Moth & Flame,2027-01-04T08:49:00Z,4,4,
wes,Dim Sum Dungeon,2027-01-04T08:52:00Z,4,3,2
uma,Gravity Soup,2027-01-04T08:53:00Z,4,3,2
xia,Gravity Soup,2027-01-04T08:57:00Z,5,4,3
max,One More Floor,2027-01-04T09:02:00Z,2,2,
dara,Screaming Goose Simulator,2027-01-04T09:05:00Z,1,2,2
dev,Night Bus,2027-01-04T09:08:00Z,5,5,4
hugo,Moth & Flame,2027-01-04T09:23:00Z,5,4,5
vera,Last Light Laundromat,2027-01-04T09:23:00Z,4,5,4
zoe,Gravity Soup,2027-01-04T09:27:00Z,4,4,3
nia,One More Floor,2027-01-04T09:29:00Z,3,4,
nia,Moth & Flame,2027-01-04T09:33:00Z,5,4,5
dax,Last Light Laundromat,2027-01-04T09:35:00Z,3,5,2
bea,Shadow Tax Return,2027-01-04T09:41:00Z,2,3,3
bea,Screaming Goose Simulator,2027-01-04T09:58:00Z,4,2,
luz,Last Light Laundromat,2027-01-04T10:01:00Z,5,5,4
jude,Gravity Soup,2027-01-04T10:01:00Z,5,3,3
omar,Last Light Laundromat,2027-01-04T10:08:00Z,1,3,
gil,Gravity Soup,2027-01-04T10:11:00Z,3,4,4
vera,Gravity Soup,2027-01-04T10:31:00Z,5,5,2
ada,One More Floor,2027-01-04T10:31:00Z,2,2,3
omar,Last Light Laundromat,2027-01-04T10:39:00Z,4,5,2
esme,Last Light Laundromat,2027-01-04T10:49:00Z,3,5,
dev,Last Light Laundromat,2027-01-04T10:59:00Z,4,,5
bo,Moth & Flame,2027-01-04T11:15:00Z,5,4,4
pax,Last Light Laundromat,2027-01-04T11:18:00Z,4,,
pia,Café of Lost Things,2027-01-04T11:23:00Z,3,5,4
jude,Last Light Laundromat,2027-01-04T11:31:00Z,3,5,
abe,Shadow Tax Return,2027-01-04T11:41:00Z,2,2,5
cam,Moth & Flame,2027-01-04T11:45:00Z,4,3,5
sana,Moth & Flame,2027-01-04T11:48:00Z,5,3,4
gus,One More Floor,2027-01-04T11:58:00Z,2,4,2
hugo,Gravity Soup,2027-01-04T12:00:00Z,4,3,4
gus,Lantern Keeper,2027-01-04T12:02:00Z,4,4,4
eli,Moth & Flame,2027-01-04T12:03:00Z,3,4,
max,Gravity Soup,2027-01-04T12:03:00Z,4,1,3
theo,One More Floor,2027-01-04T12:28:00Z,3,2,2
jo,One More Floor,2027-01-04T12:32:00Z,2,2,4
jo,Moth & Flame,2027-01-04T12:33:00Z,4,3,5
remy,Last Light Laundromat,2027-01-04T12:36:00Z,4,5,3
cora,Gravity Soup,2027-01-04T12:36:00Z,4,2,4
bo,Last Light Laundromat,2027-01-04T12:37:00Z,3,,2
kit,Café of Lost Things,2027-01-04T12:42:00Z,3,5,3
fay,Moth & Flame,2027-01-04T12:44:00Z,5,2,
finn,Dim Sum Dungeon,2027-01-04T12:44:00Z,2,2,
dev,Moth & Flame,2027-01-04T12:48:00Z,4,,
noor,One More Floor,2027-01-04T12:55:00Z,5,3,3
emil,Gravity Soup,2027-01-04T12:56:00Z,4,4,
arlo,Gravity Soup,2027-01-04T13:01:00Z,4,2,3
zoe,Moth & Flame,2027-01-04T13:04:00Z,5,4,5
luz,Moth & Flame,2027-01-04T13:23:00Z,5,3,3
oz,Moth & Flame,2027-01-04T13:28:00Z,5,,4
nia,Last Light Laundromat,2027-01-04T13:28:00Z,3,5,3
abe,Lantern Keeper,2027-01-04T13:28:00Z,3,,4
cam,Last Light Laundromat,2027-01-04T13:29:00Z,4,5,4
milo,Café of Lost Things,2027-01-04T13:30:00Z,3,1,
rae,Moth & Flame,2027-01-04T13:31:00Z,5,5,4
quinn,untitled_final_v2,2027-01-04T13:34:00Z,1,2,1
ben,Last Light Laundromat,2027-01-04T13:37:00Z,3,5,3
cora,Screaming Goose Simulator,2027-01-04T13:40:00Z,1,2,3
isla,Gravity Soup,2027-01-04T13:42:00Z,3,3,4
yara,Last Light Laundromat,2027-01-04T13:47:00Z,5,3,4
emil,Moth & Flame,2027-01-04T13:49:00Z,4,4,5
hugo,Screaming Goose Simulator,2027-01-04T13:58:00Z,5,,3
wren,Screaming Goose Simulator,2027-01-04T14:06:00Z,1,2,3
pax,Gravity Soup,2027-01-04T14:08:00Z,5,4,4
remy,untitled_final_v2,2027-01-04T14:08:00Z,2,2,3
eli,untitled_final_v2,2027-01-04T14:09:00Z,2,2,1
vik,Last Light Laundromat,2027-01-04T14:16:00Z,5,5,5
milo,Café of Lost Things,2027-01-04T14:19:00Z,3,5,4
fay,untitled_final_v2,2027-01-04T14:23:00Z,1,1,2
theo,Screaming Goose Simulator,2027-01-04T14:40:00Z,2,1,3
cleo,Gravity Soup,2027-01-04T14:48:00Z,4,2,2
kai,Moth & Flame,2027-01-04T14:52:00Z,4,5,4
iris,Last Light Laundromat,2027-01-04T14:52:00Z,4,5,3
hugo,untitled_final_v2,2027-01-04T14:52:00Z,1,2,3
finn,Café of Lost Things,2027-01-04T14:59:00Z,3,4,4
quinn,Night Bus,2027-01-04T14:59:00Z,5,3,5
gil,Last Light Laundromat,2027-01-04T15:01:00Z,4,,4
sana,One More Floor,2027-01-04T15:06:00Z,2,4,5
wren,untitled_final_v2,2027-01-04T15:06:00Z,4,2,3
gil,One More Floor,2027-01-04T15:09:00Z,3,3,
wes,Last Light Laundromat,2027-01-04T15:10:00Z,4,3,
luz,Gravity Soup,2027-01-04T15:15:00Z,4,2,2
nia,Lantern Keeper,2027-01-04T15:17:00Z,4,4,5
noor,Gravity Soup,2027-01-04T15:30:00Z,2,3,3
nia,untitled_final_v2,2027-01-04T15:38:00Z,2,,
abe,Gravity Soup,2027-01-04T15:45:00Z,3,2,3
pax,Moth & Flame,2027-01-04T15:52:00Z,5,3,4
gus,Gravity Soup,2027-01-04T15:54:00Z,3,2,2
arlo,untitled_final_v2,2027-01-04T15:54:00Z,1,2,2
kai,Lantern Keeper,2027-01-04T16:02:00Z,2,3,4
quinn,One More Floor,2027-01-04T16:03:00Z,3,2,2
bea,untitled_final_v2,2027-01-04T16:04:00Z,2,1,
cleo,Last Light Laundromat,2027-01-04T16:05:00Z,4,3,4
vik,Gravity Soup,2027-01-04T16:17:00Z,4,2,5
gil,Dim Sum Dungeon,2027-01-04T16:19:00Z,3,4,1
gus,Screaming Goose Simulator,2027-01-04T16:23:00Z,5,3,3
yara,Gravity Soup,2027-01-04T16:24:00Z,4,3,4
fern,Moth & Flame,2027-01-04T16:28:00Z,5,4,
milo,Moth & Flame,2027-01-04T16:28:00Z,4,5,4
vera,Café of Lost Things,2027-01-04T16:35:00Z,3,4,4
remy,One More Floor,2027-01-04T16:36:00Z,2,2,3
quinn,Gravity Soup,2027-01-04T16:39:00Z,4,3,4
sana,Gravity Soup,2027-01-04T16:41:00Z,4,3,3
finn,Moth & Flame,2027-01-04T16:49:00Z,4,4,3
jude,Moth & Flame,2027-01-04T16:54:00Z,4,3,4
remy,Tiny Tidepool,2027-01-04T17:00:00Z,5,5,4
lena,Lantern Keeper,2027-01-04T17:09:00Z,3,4,5
kai,Last Light Laundromat,2027-01-04T17:17:00Z,4,5,3
