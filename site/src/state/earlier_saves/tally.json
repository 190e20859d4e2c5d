{"from":{"cares":[{"food":1163000,"rest":1200000},{"food":1163000,"rest":1200000},{"food":1163000,"rest":1200000}],"counted_until":1803891637000,"sung_until":[]},"to":{"cares":[{"food":1132500,"rest":1078000},{"food":1132500,"rest":1078000},{"food":1041000,"rest":956000}],"counted_until":1803891667500,"sung_until":[[3,1803891667500]]}}