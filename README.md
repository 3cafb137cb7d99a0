# Land title lodgement desk
A TCP server that registers dealings on parcels of land in strict lodgement order.
