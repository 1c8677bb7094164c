file,           kind,     bytes,  cost_ms, revealed_by,   needed, priority, may_change
index.html,     document, 38000,  18,      ,              yes,    high,     both
site.css,       style,    46000,  14,      index.html,    yes,    high,     both
theme.css,      style,    12000,  5,       site.css,      yes,    high,     both
brand.woff2,    font,     31000,  3,       theme.css,     yes,    high,     both
icons.woff2,    font,     54000,  3,       theme.css,     no,     high,     both
consent.js,     script,   21000,  30,      index.html,    yes,    normal,   both
vendor.js,      script,   148000, 170,     index.html,    yes,    normal,   both
app.js,         script,   92000,  120,     vendor.js,     yes,    normal,   both
locale.json,    data,     9000,   4,       app.js,        yes,    normal,   both
search.js,      script,   34000,  45,      app.js,        yes,    normal,   both
listings.js,    script,   41000,  60,      app.js,        yes,    normal,   both
listings.json,  data,     27000,  35,      listings.js,   yes,    normal,   both
hero.avif,      image,    68000,  22,      listings.json, yes,    low,      priority
logo.svg,       image,    4000,   1,       index.html,    no,     low,      both
banner.jpg,     image,    210000, 30,      index.html,    no,     normal,   both
item-1.jpg,     image,    36000,  8,       listings.json, no,     low,      priority
item-2.jpg,     image,    42000,  8,       listings.json, no,     low,      priority
item-3.jpg,     image,    33000,  8,       listings.json, no,     low,      priority
item-4.jpg,     image,    39000,  8,       listings.json, no,     low,      priority
tags.js,        script,   88000,  110,     consent.js,    no,     normal,   both
analytics.js,   script,   51000,  70,      tags.js,       no,     normal,   both
ads.js,         script,   124000, 190,     tags.js,       no,     normal,   both
ad.jpg,         image,    95000,  15,      ads.js,        no,     low,      both
chat.js,        script,   160000, 150,     app.js,        no,     normal,   both
