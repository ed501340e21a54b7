gauge,from,to,note
beech,2026-06-02 04:30,2026-06-02 04:50,test pour
spruce,2026-06-02 12:00,,battery flat
tower,2026-06-03 20:00,2026-06-03 21:00,mast lowered
