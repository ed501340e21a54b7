gauge,position,mm_per_tip
tower,above,0.2
beech,below,0.2
oak,below,0.2
spruce,below,0.254
