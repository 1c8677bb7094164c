file,           kind,     bytes,  cost_ms, revealed_by,   needed, priority
index.html,     document, 38000,  18,      ,              yes,    high
site.css,       style,    46000,  14,      index.html,    yes,    high
theme.css,      style,    12000,  5,       site.css,      yes,    high
brand.woff2,    font,     31000,  3,       theme.css,     yes,    high
icons.woff2,    font,     54000,  3,       theme.css,     no,     high
consent.js,     script,   21000,  30,      index.html,    yes,    normal
vendor.js,      script,   148000, 170,     index.html,    yes,    normal
app.js,         script,   92000,  120,     vendor.js,     yes,    normal
locale.json,    data,     9000,   4,       app.js,        yes,    normal
search.js,      script,   34000,  45,      app.js,        yes,    normal
listings.js,    script,   41000,  60,      app.js,        yes,    normal
listings.json,  data,     27000,  35,      listings.js,   yes,    normal
hero.avif,      image,    68000,  22,      listings.json, yes,    low
logo.svg,       image,    4000,   1,       index.html,    no,     low
banner.jpg,     image,    210000, 30,      index.html,    no,     normal
item-1.jpg,     image,    36000,  8,       listings.json, no,     low
item-2.jpg,     image,    42000,  8,       listings.json, no,     low
item-3.jpg,     image,    33000,  8,       listings.json, no,     low
item-4.jpg,     image,    39000,  8,       listings.json, no,     low
tags.js,        script,   88000,  110,     consent.js,    no,     normal
analytics.js,   script,   51000,  70,      tags.js,       no,     normal
ads.js,         script,   124000, 190,     tags.js,       no,     normal
ad.jpg,         image,    95000,  15,      ads.js,        no,     low
chat.js,        script,   160000, 150,     app.js,        no,     normal
