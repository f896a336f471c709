# files: python/stamp_offsets.py
