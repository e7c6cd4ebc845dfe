sku,family,pack_size,unit,replaced_by
COLOR-60,Color,60,ml,
COLOR-BOX,Color,720,ml,
BLEACH-500,Classic bleach,500,g,NOVA-1000
NOVA-1000,Nova bleach,1000,g,
SHAMPOO-1L,Shampoo,1000,ml,
FREIGHT,,1,each,
