�6�3駼禼仁4獙欓Y'M荷新&⒏