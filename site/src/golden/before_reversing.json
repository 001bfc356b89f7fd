{"house":{"rooms":[{"name":"Study","theme":"emerald","pieces":[{"kind":"rug","pose":{"x":0,"y":258,"size":52,"turn":0},"style":0},{"kind":"window","pose":{"x":288,"y":-92,"size":33,"turn":0},"style":1},{"kind":"bookcase","pose":{"x":-296,"y":56,"size":44,"turn":0},"style":1},{"kind":"clock","pose":{"x":-296,"y":-190,"size":28,"turn":0},"style":0},{"kind":"sideboard","pose":{"x":-12,"y":170,"size":44,"turn":0},"style":1},{"kind":"lamp","pose":{"x":176,"y":148,"size":26,"turn":0},"style":0},{"kind":"armchair","pose":{"x":294,"y":178,"size":38,"turn":0},"style":1},{"kind":"cat","pose":{"x":-110,"y":226,"size":27,"turn":0},"style":0},{"kind":"frame","pose":{"x":-12,"y":-86,"size":40,"turn":0},"style":0,"shows":1}]},{"name":"Parlor","theme":"rose","pieces":[{"kind":"rug","pose":{"x":30,"y":258,"size":56,"turn":0},"style":2},{"kind":"window","pose":{"x":-272,"y":-84,"size":37,"turn":0},"style":0},{"kind":"mirror","pose":{"x":312,"y":-140,"size":20,"turn":0},"style":0},{"kind":"sideboard","pose":{"x":44,"y":174,"size":42,"turn":0},"style":3},{"kind":"armchair","pose":{"x":-222,"y":176,"size":39,"turn":0},"style":2},{"kind":"plant","pose":{"x":296,"y":118,"size":46,"turn":0},"style":0},{"kind":"cat","pose":{"x":-222,"y":154,"size":24,"turn":0},"style":2},{"kind":"frame","pose":{"x":42,"y":-76,"size":39,"turn":-7},"style":1,"shows":2}]},{"name":"Attic","theme":"midnight","pieces":[{"kind":"rug","pose":{"x":-10,"y":258,"size":50,"turn":0},"style":1},{"kind":"window","pose":{"x":268,"y":-88,"size":38,"turn":0},"style":2},{"kind":"shelf","pose":{"x":-302,"y":-6,"size":27,"turn":0},"style":0},{"kind":"lamp","pose":{"x":-180,"y":146,"size":28,"turn":0},"style":1},{"kind":"armchair","pose":{"x":-290,"y":180,"size":36,"turn":0},"style":0},{"kind":"sideboard","pose":{"x":0,"y":176,"size":40,"turn":0},"style":1},{"kind":"plant","pose":{"x":310,"y":156,"size":34,"turn":0},"style":1},{"kind":"cat","pose":{"x":182,"y":222,"size":27,"turn":0},"style":3},{"kind":"frame","pose":{"x":-34,"y":-80,"size":38,"turn":12},"style":2,"shows":0},{"kind":"frame","pose":{"x":-308,"y":-158,"size":14,"turn":0},"style":0,"shows":1}]}],"start":0},"twist":1,"seconds":9,"format":"tall","rate":60,"has_blur":false}