entry,team
Moth & Flame,ada;ben;cleo
Tiny Tidepool,dev;eli;fay
Last Light Laundromat,gus;hana;ivo
Gravity Soup,jun;kit
Café of Lost Things,lena;max
Screaming Goose Simulator,nia;oz;pia
Lantern Keeper,quinn;rae
One More Floor,sol
Shadow Tax Return,tam;uma;vik
Dim Sum Dungeon,wren;xia
untitled_final_v2,yuri;zoe
Night Bus,arlo
Paper Comet,bea
