model,height_u,depth_mm,mount
Compute Server 1U,1,750,front
Compute Server 2U,2,800,front
GPU Server 4U,4,900,front
Edge Server 1U Short,1,450,front
Storage Shelf 24-bay,2,550,front
Storage Array 60-bay,4,1050,front
Blade Chassis 10U,10,810,front
Patch Panel 24-port,1,100,front
Patch Panel 48-port,2,100,front
Fiber Enclosure 1U,1,350,front
Cable Manager 1U,1,90,front
Blanking Panel 1U,1,25,front
KVM Console Drawer,1,620,front
UPS 3 kVA,2,680,front
Access Switch 48-port,1,300,rear
Leaf Switch 25G,1,460,rear
Spine Switch 100G,2,600,rear
Console Server 16-port,1,260,rear
Horizontal PDU 12-outlet,1,120,rear
