# Time-Lapse Frame Sequencer

An HTTP service that stores time-lapse frames, lists their gaps and builds a deflicker table.
