# files: legacy/cutting_room.py
